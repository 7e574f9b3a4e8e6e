// Typing the amount of a push, and how much Enter then sends.
part of board

// Adds to the end of the amount. Short of the sink, it does nothing.
pub fn Board.type_amount(edit self, more: Numeral) {
  claim @run == old @run
  claim if @run.is_at_sink() {
    @typed_amount.text == old @typed_amount.text + more and not @is_playing
  } else {
    self == old self
  }

  if not @run.is_at_sink() { return }
  @pause()
  @typed_amount.add(more)
}

// Deletes the amount's last character, or steps back if nothing is typed.
pub fn Board.erase(edit self) {
  claim if (old @typed_amount).is_empty() {
    has_effect(:step_back, old self, self) and @typed_amount.is_empty()
  } else {
    @run == old @run and @typed_amount.text.size < (old @typed_amount).text.size
  }

  if @typed_amount.is_empty() { @apply(:step_back) } else { @typed_amount.erase() }
}

pub type AmountRefusal = punctuation | zero | no_room

// What Enter would push: the amount that's typed, or else all that the route has room for.
pub fn Board.amount_to_push(self) -> Amount {
  require @run.is_at_sink()
  claim if succeeds { @run.can_push(result) }

  typed = @typed_amount.value() catch refusal {
    fail match refusal {
      :punctuation => AmountRefusal.punctuation
      :too_large => AmountRefusal.no_room
    }
  }

  amount = typed else return @run.room()
  if amount == 0 { fail AmountRefusal.zero }
  if amount > @run.room() { fail AmountRefusal.no_room }
  amount
}

// The rest says what Enter has to push, for the claims.

// With nothing typed, a push fills its narrowest step. Otherwise it sends just what's typed, and
// nothing happens if that has punctuation or doesn't fit.
spec fn is_pushed_as_asked(typed: Str, before: Run, after: Run) -> Bool {
  if typed.is_empty() {
    after.flow.total > before.flow.total
      and is_pushed_along(before.flow, before.route, after.flow)
      and any step in before.route { after.flow.spare(step) == 0 }
  } else if not has_punctuation(typed)
      and parsed_int(typed) is some(amount)
      and before.can_push(amount) {
    after.flow.total == before.flow.total + amount
      and is_pushed_along(before.flow, before.route, after.flow)
  } else {
    after == before
  }
}

// Each step of the path has lost as much room as the total has gained. No other pipe has changed,
// and nor has any capacity.
spec fn is_pushed_along(before: Flow, path: [Step], after: Flow) -> Bool {
  after.network == before.network
    and (every step in path {
      after.spare(step) == before.spare(step) - (after.total - before.total)
    })
    and every pipe, amount in after.amounts {
      amount == before.amounts[pipe] or any step in path { step.pipe == pipe }
    }
}
