// A half-filled rating, which the device keeps as a draft until it's saved or discarded.
import drafts
import ../../share/verdicts { Verdict }
import ../../src/board { GridName }
import ../../src/state { RatingNote }

// What a rating is for, besides its square.
pub data Subject { grid: GridName, machine_id: Text?, is_machine_chosen: Bool = false }

// `subject` is none until the rating is begun.
pub data Entry { verdict: Verdict, note: RatingNote, subject: StoredSubject? }

// A stored draft only opens while its fields have the same names and types, down to GridName's. So
// this still has an empty id for no machine, which no other code should see.
pub data StoredSubject { grid: GridName, machine_id: Text, is_machine_chosen: Bool = false }

pub fn Subject.to_stored(self) -> StoredSubject {
  StoredSubject {
    grid: @grid,
    machine_id: @machine_id else "",
    is_machine_chosen: @is_machine_chosen,
  }
}

pub fn StoredSubject.to_subject(self) -> Subject {
  machine_id: Text? = if @machine_id.is_empty() { none } else { @machine_id }
  Subject { grid: @grid, machine_id, is_machine_chosen: @is_machine_chosen }
}

// Throws away the rating that's half filled in on this screen.
pub fn discard() {
  for draft in drafts.all {
    if draft.has_form and draft.status is :editing | :restored { drafts.discard(draft) }
  }
}
