// Takes in a list of samples, with its tubes, its corrections and its requests, or none of it.
part of lab

fn Lab.submit(edit self, requests: [Request], now: Moment) -> Bool {
  claim if fails { identical(self, old self) }
  claim if succeeds { @has_taken_all(requests) }
  claim if (old self).has_taken_all(requests) { succeeds and not result }
  claim has_grown(old @assays, @assays, requests)
  claim succeeds == tubes_agree(old @ledger.tubes, requests)
  claim if succeeds and not result { identical(self, old self) }
  claim keeps_tubes(old @ledger.tubes, @ledger.tubes, requests)
  claim keeps_order(old @tubes_by_variant, @tubes_by_variant)
  claim @ledger.plates == old @ledger.plates and identical(@runs, old @runs)
  claim @keeps_waits(old self)
  claim if (old self).all_sample_times_match_doses() { @all_sample_times_match_doses() }
  claim adds_no_sample_time_after(old @assays, @assays, now)

  @check_tubes(requests)
  variants = Set.of(requests.map(it => copy it.variant)).keys()
  var is_new = false
  for at, request in requests {
    invariant tubes_agree(@ledger.tubes, requests)
    invariant every earlier in requests[..at] { @has_taken(earlier) }
    invariant is_new or identical(self, old self)
    invariant not (is_new and (old self).has_taken_all(requests))
    invariant keeps_tubes(old @ledger.tubes, @ledger.tubes, requests)
    invariant keeps_order(old @tubes_by_variant, @tubes_by_variant)
    invariant @ledger.plates == old @ledger.plates
    invariant has_grown(old @assays, @assays, requests) and only_queued(old @assays, @assays)
    invariant @has_only_touched(old self, variants)
    invariant every key, assay in @assays {
      (old @assays).has(key) or assay.sample_since.is_empty()
    }

    if @add_request(request, now) { is_new = true }
  }

  // This comes last, so that a repeat keeps its dose if one row takes it and another gives it back.
  proof other_sample_times_still_match(old self, self, variants)
  if is_new { @set_doses_aside(variants, now) }

  is_new
}

// Fails if a request disagrees about a tube with the ledger, or with an earlier request. A tube
// that's being corrected is like a new one, whose first request sets what the others have to say.
fn Lab.check_tubes(self, requests: [Request]) {
  claim succeeds == tubes_agree(@ledger.tubes, requests)

  corrected = @check_corrections(requests)
  var first_given = Map<Text, (Text, Microliters)>()
  for at, request in requests {
    invariant every id, (variant, volume) in first_given {
      requests.any(it => it.tube == id and it.variant == variant and it.volume == volume)
    }

    invariant every earlier in requests[..at] {
      if @ledger.tubes.has(earlier.tube) and not corrected.has(earlier.tube) {
        is_recorded(@ledger.tubes, earlier)
      } else {
        first_given.get(earlier.tube) is some((variant, volume))
          and variant == earlier.variant
          and volume == earlier.volume
      }
    }

    (variant, volume) = if @ledger.tubes.get(request.tube) is some(tube)
        and not corrected.has(request.tube) {
      (copy tube.variant, tube.volume)
    } else {
      copy first_given.get_or_insert(request.tube, (copy request.variant, request.volume))
    }

    if variant != request.variant or volume != request.volume {
      fail Refusal.tube_differs(request.tube, variant, volume)
    }
  }
}

// Returns the ids of the tubes that the requests correct, or fails if one of them can't be.
fn Lab.check_corrections(self, requests: [Request]) -> Set<Text> {
  claim succeeds == every request in requests {
    not request.is_correction or can_correct(@ledger.tubes, request)
  }

  claim if succeeds {
    every id: Text { result.has(id) == corrects(requests, id) }
  }

  var corrected = Set<Text>()
  for at, request in requests {
    invariant every id: Text { corrected.has(id) == corrects(requests[..at], id) }

    if not request.is_correction { continue }
    tube = @ledger.tubes.get(request.tube) else fail Refusal.unknown_tube(request.tube)
    if tube.variant != request.variant { fail Refusal.variant_differs(request.tube, tube.variant) }

    // Any less would leave repeats booked without enough sample.
    if request.volume < tube.spent() { fail Refusal.less_than_spent(request.tube, tube.spent()) }
    corrected.add(request.tube)
  }

  corrected
}

// The request has been checked, so it only gives a tube another volume if that's being corrected.
fn Lab.add_request(edit self, request: Request, now: Moment) -> Bool {
  proved require not @ledger.tubes.has(request.tube) or can_correct(@ledger.tubes, request)

  is_new_tube = @ledger.add_tube(request.tube, request.variant, request.volume, now)
  if is_new_tube {
    @tubes_by_variant.get_or_insert(request.variant, []).push(request.tube)
  }

  is_corrected = not is_new_tube and @ledger.correct(request.tube, request.volume)
  edit assay = @assays.get_or_insert(request.assay(), Assay.new())
  is_raised = request.repeats > assay.wanted
  queued = assay.want(request.repeats, now)
  if queued > 0 { @waitlists.join(request.assay(), queued, now) }
  is_new_tube or is_corrected or is_raised
}
