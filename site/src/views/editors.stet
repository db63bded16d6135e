// The form that's open, if any. A form adds a record if the book has none with its id.
import ./outage_form { OutageForm }

pub type Record = outage(Int)

var record: Record? = none

// Ids are random, so that two tabs don't give the same one to different records.
pub fn new_id() -> Int { Random.below(1 << 50) }

pub fn open(chosen: Record) { @record = chosen }

pub view OpenEditor() {
  match @record {
    some(:outage(id)) => <OutageForm id={id} on.close={@record = none}/>
    none => {}
  }
}
