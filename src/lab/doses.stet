// How many doses a variant has left, and which of its waiting repeats they're set aside for.
part of lab

// Returns the ids of a variant's tubes that still have a dose, oldest first.
pub fn Lab.usable_tubes(self, variant: Str) -> List<Text> {
  claim every id in result { has_dose(@ledger.tubes, id, variant) }
  claim every id, _ in @ledger.tubes {
    if has_dose(@ledger.tubes, id, variant) { result.has(id) }
  }

  claim every time: Moment {
    if @had_sample_by(variant, time) {
      result.size > 0 and @ledger.tubes[result[0]].arrived <= time
    }
  }

  ids = @tubes_by_variant.get(variant) else return []
  ids.filter(id => @ledger.tubes[id].left >= ledger.dose)
}

pub fn Lab.doses_left(self, variant: Str) -> Int {
  claim result == @doses(variant)

  ids = @tubes_by_variant.get(variant) else return 0
  ids.sum(id => @ledger.tubes[id].left / ledger.dose)
}

// How many of the assay's waiting repeats have no dose set aside.
pub fn Lab.doses_short(self, key: AssayKey) -> Size {
  claim result == @shortfall(key)

  @waitlists.unserved(key, @doses_left(key.variant))
}

// Tells the assays of these variants which of their waiting repeats now have a dose set aside.
fn Lab.set_doses_aside(edit self, variants: [Text], now: Moment) {
  claim @only_sample_times_changed(old self, variants) and @is_as_short(old self)
  claim sample_times_kept_or_updated(old @assays, self, now)
  claim every key, _ in @assays {
    not variants.has(key.variant) or @sample_times_match_doses(key)
  }

  for at, variant in variants {
    invariant @only_sample_times_changed(old self, variants) and @is_as_short(old self)
    invariant sample_times_kept_or_updated(old @assays, self, now)
    invariant every key, _ in @assays {
      not variants[..at].has(key.variant) or @sample_times_match_doses(key)
    }

    temperatures = @waitlists.temperatures(variant)
    for done, temperature in temperatures {
      invariant @only_sample_times_changed(old self, variants) and @is_as_short(old self)
      invariant sample_times_kept_or_updated(old @assays, self, now)
      invariant every key, _ in @assays {
        if variants[..at].has(key.variant)
            or (key.variant == variant and temperatures[..done].has(key.temperature)) {
          @sample_times_match_doses(key)
        }
      }

      @set_aside_for(AssayKey { variant, temperature }, now)
    }
  }
}

fn Lab.set_aside_for(edit self, key: AssayKey, now: Moment) {
  claim @only_sample_times_changed(old self, [key.variant])
    and @is_as_short(old self)
    and @sample_times_match_doses(key)
  claim sample_times_kept_or_updated(old @assays, self, now)
  claim every other: AssayKey {
    other == key or @assays.get(other) == (old @assays).get(other)
  }

  count = @assays[key].queue.size - @doses_short(key)
  arrivals = @dose_arrivals(key.variant, count)
  @assays[key].set_aside(count, arrivals, now)
}

// When each of the variant's first `count` doses arrived, in the order that they're drawn.
fn Lab.dose_arrivals(self, variant: Str, count: Size) -> List<Moment> {
  var arrivals = List<Moment>()
  for id in @tubes_by_variant[variant] {
    if arrivals.size >= count { break }
    tube = @ledger.tubes[id]
    arrivals.grow_by(min(tube.left / ledger.dose, count - arrivals.size), tube.arrived)
  }

  arrivals
}
