// The lemmas behind the claims in tally.stet.

part of tally

proof fn history_scales(history: [Entry], scale: Int, factor: Int) {
  require scale > 0, factor > 0, every entry in history { fits(entry, scale) }

  claim every entry in history { fits(entry, scale * factor) }

  claim every name: Text {
    total_effect(history, name, scale * factor) == total_effect(history, name, scale) * factor
  } by {
    prove every entry in history {
      effect(entry, name, scale * factor) == factor * effect(entry, name, scale)
    } by {
      effect_scales(entry, scale, factor)
    }

    sum_scaled(
      history,
      factor,
      entry => effect(entry, name, scale),
      entry => effect(entry, name, scale * factor),
    )
  }
}

// A history adds up to the same fraction of a turn at any two scales that it fits.
pub proof fn same_value(history: [Entry], name: Text, scale: Int, other: Int) {
  require scale > 0, other > 0, every entry in history { fits(entry, scale) and fits(entry, other) }

  claim total_effect(history, name, scale) * other == total_effect(history, name, other) * scale

  history_scales(history, scale, other)
  history_scales(history, other, scale)
}
