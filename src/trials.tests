// Helpers for the tests that try the planner on a case.
import ./exact_pool { Case }
import ./revisions
import ./samples { minute }
import ./schedules { Schedule }

// Returns the orders that are in force once the case's forecast has been used.
pub fn orders_after(case: Case) -> List<Schedule> {
  revisions.revise(case.reservoir, case.horizon(), case.pending, minute(15)).schedules
    else case.pending
}
