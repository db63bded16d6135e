// Opens a record's form, or removes the record. A form adds one if the book has none with its id.
import widgets/toasts
import ../store
import ../words
import ./outage_form { OutageForm }
import ./region_form { RegionForm }
import ./terms_form { TermsForm }

pub type Record = outage(Int) | region(Int)

type Editing = nothing | terms | record(Record)

var editing = Editing.nothing

// Ids are random, so that two tabs don't give the same one to different records.
pub fn new_id() -> Int { Random.below(1 << 50) }

pub fn open(record: Record) { @editing = :record(record) }

pub fn open_terms() { @editing = :terms }

fn close() { @editing = :nothing }

pub fn remove(record: Record, name: Str) {
  store.change(book => match record {
    :outage(id) => book.remove_outage(id)
    :region(id) => book.remove_region(id)
  }) catch refusal {
    return toasts.show(words.refusal(refusal), kind: :warning)
  }

  store.offer_undo("Removed “{name}”.")
}

pub view OpenEditor() {
  match @editing {
    :nothing => {}
    :terms => <TermsForm on.close={close()}/>
    :record(:outage(id)) => <OutageForm id={id} on.close={close()}/>
    :record(:region(id)) => <RegionForm id={id} on.close={close()}/>
  }
}
