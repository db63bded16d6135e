// Closing a book's months, correcting them, and withdrawing their issues.
part of books

// Records the month's statement as issue 1.
pub fn Book.close_month(edit self, month: Month, today: Date) {
  claim succeeds == (has_ended(month, today) and (old @closed).all(it => it.month != month))
  claim if fails {
    identical(self, old self)
  } else {
    @closed.last() is some(added)
      and identical(@closed, old @closed + [added])
      and added.month == month
      and identical(added.contracts, (old self).contracts())
      and added.issues.size == 1
      and is_record_of(added.issues[0], today, @outages, month)
  }

  claim identical(self, Book { ..old self, closed: @closed })

  if not has_ended(month, today) { fail Refusal.not_ended(month) }
  if @closed.any(it => it.month == month) { fail Refusal.already_closed }
  issue = Issue(today, @outages, month)
  @closed.push(ClosedMonth { month, contracts: @contracts(), issues: [issue] })
}

// Records the month's next issue, from the outages as they stand.
pub fn Book.issue_correction(edit self, month: Month, today: Date) {
  claim succeeds
    == (old @closed).any(it => it.month == month and it.correction(@outages) is not none)
  claim if fails {
    identical(self, old self)
  } else {
    @closed.size == old @closed.size and every i, was in old @closed {
      if was.month == month {
        @closed[i].issues.last() is some(added)
          and is_record_of(added, today, @outages, month)
          and identical(@closed[i].issues, was.issues + [added])
          and identical(@closed[i], ClosedMonth { ..was, issues: @closed[i].issues })
      } else {
        identical(@closed[i], was)
      }
    }
  }

  claim identical(self, Book { ..old self, closed: @closed })

  i = @closed.find_where(it => it.month == month) else fail Refusal.not_closed
  if @closed[i].correction(@outages) is none { fail Refusal.nothing_to_correct }
  @closed[i].issues.push(Issue(today, @outages, month))
}

// Removes the month's latest issue. If that's issue 1, the month is open again.
pub fn Book.withdraw_issue(edit self, month: Month) {
  claim succeeds == (old @closed).any(it => it.month == month)
  claim if fails {
    identical(self, old self)
  } else if (old @closed).any(it => it.month == month and it.issues.size == 1) {
    identical(@closed, (old @closed).filter(it => it.month != month))
  } else {
    @closed.size == old @closed.size and every i, was in old @closed {
      if was.month == month {
        identical(@closed[i].issues, was.issues[..was.issues.size - 1])
          and identical(@closed[i], ClosedMonth { ..was, issues: @closed[i].issues })
      } else {
        identical(@closed[i], was)
      }
    }
  }

  claim identical(self, Book { ..old self, closed: @closed })

  i = @closed.find_where(it => it.month == month) else fail Refusal.not_closed
  if @closed[i].issues.size == 1 { _ = @closed.remove(i) } else { _ = @closed[i].issues.pop() }
}
