// Describes a call with a power or an amount in one way, so that proved.stet can state each law
// once, for both kinds of call and both kinds of counter.
part of counters

// A step of 1 adds the operand, and a step of -1 subtracts it.
internal data Call { operand: Operand, step: Step }

// A power holds its exponent.
internal type Operand = power(Size) | amount(Amount)

spec fn Plan.make(self, call: Call) -> Plan<S> {
  match call.operand {
    :power(exponent) => @update(exponent, call.step)
    :amount(amount) => @update_each_bit(amount, amount.bit_width(), call.step)
  }
}

// Whether the call made just the writes that plan.stet gives, and this is their record.
internal spec fn Call.follows_plan<S: Store>(self, before: S, after: S, record: [Rewrite]) -> Bool {
  plan = Plan.start(before).make(self)
  plan.is_stored_in(after) and plan.is_recorded_in(record)
}

internal spec fn Counter.row(self) -> Digits { @digits }
internal spec fn PreparedCounter.row(self) -> FlatDigits { @digits }
