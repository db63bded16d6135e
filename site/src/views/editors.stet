// Opens a record's form, or removes the record. A form adds one if the book has none with its id.
import widgets/toasts
import ../store
import ./customer_form { CustomerForm }
import ./outage_form { OutageForm }
import ./plan_form { PlanForm }
import ./region_form { RegionForm }
import ./terms_form { TermsForm }

pub type Record = outage(Int) | region(Int) | plan(Int) | customer(Int)

type Editing = nothing | terms | record(Record)

var editing = Editing.nothing

// Ids are random, so that two tabs don't give the same one to different records.
pub fn new_id() -> Int { Random.below(1 << 50) }

// A form that couldn't be completed isn't opened.
pub fn open(record: Record) {
  if record is :outage(_) | :customer(_) and store.book.regions.is_empty() {
    toasts.show("First add a region, under Contracts.", kind: :warning)
  } else if record is :customer(_) and store.book.plans.is_empty() {
    toasts.show("First add a plan for the customer to be on.", kind: :warning)
  } else {
    @editing = :record(record)
  }
}

pub fn open_terms() { @editing = :terms }

fn close() { @editing = :nothing }

pub fn remove(record: Record, name: Str) {
  store.change_and_offer_undo("Removed “{name}”.", book => match record {
    :outage(id) => book.remove_outage(id)
    :region(id) => book.remove_region(id)
    :plan(id) => book.remove_plan(id)
    :customer(id) => book.remove_customer(id)
  })
}

pub view OpenEditor() {
  match @editing {
    :nothing => {}
    :terms => <TermsForm on.close={close()}/>
    :record(:outage(id)) => <OutageForm id={id} on.close={close()}/>
    :record(:region(id)) => <RegionForm id={id} on.close={close()}/>
    :record(:plan(id)) => <PlanForm id={id} on.close={close()}/>
    :record(:customer(id)) => <CustomerForm id={id} on.close={close()}/>
  }
}
