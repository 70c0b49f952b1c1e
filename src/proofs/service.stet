// Lemmas for the claims about what's heard in a request's readings.
part of service

proof fn means_are_kept(means: [Reading], readings: [Reading], heard: Pattern) {
  require Pattern.of(means) == heard
  require every mean in means { is_near_the_mean(mean.dbm, mean.beacon, readings) }

  claim heard.signals.all_distinct(it => it.beacon) and means.all(it => heard.has(it.beacon))
  claim any faintest: Int { has_the_means(heard, faintest, readings) }

  pattern.beacons_are_kept(means)
  pattern.strengths_are_kept(means)
  prove heard.signals.all_distinct(it => it.beacon)
  prove every signal in heard.signals { lists(means, signal.beacon) }
  prove has_the_means(heard, means.map(it => it.dbm).min() else 0, readings)
}

proof fn lone_readings_count_once(survey: Survey, readings: [Reading], heard: Pattern) {
  require has_no_repeats(readings), Pattern.of(readings) == heard

  claim counts_each_beacon_once(heard, survey, readings)

  means_are_kept(readings, readings, heard)
}

proof fn means_count_once(survey: Survey, readings: [Reading], means: [Reading], heard: Pattern) {
  spec known = readings.filter(it => survey.has(it.beacon))

  require Pattern.of(means) == heard
  require every reading in known { lists(means, reading.beacon) }
  require every mean in means { is_near_the_mean(mean.dbm, mean.beacon, known) }

  claim counts_each_beacon_once(heard, survey, readings)

  prove every mean in means { is_near_the_mean(mean.dbm, mean.beacon, readings) } by {
    scans.other_beacons_are_ignored(readings, beacon => survey.has(beacon), mean)
  }

  means_are_kept(means, readings, heard)
}

proof fn filter_keeps_distinct(signals: [Signal], is_kept: fn(BeaconId) -> Bool) {
  require signals.all_distinct(it => it.beacon)

  claim signals.filter(it => is_kept(it.beacon)).all_distinct(it => it.beacon)

  if signals.size > 0 { filter_keeps_distinct(signals[..signals.size - 1], is_kept) }
}

proof fn known_beacons_are_counted(survey: Survey, readings: [Reading], heard: Pattern) {
  require counts_each_beacon_once(heard, survey, readings)

  claim heard.signals.count(it => survey.has(it.beacon)) == known_beacons(survey, readings).size

  spec counted = heard.signals.filter(it => survey.has(it.beacon))
  spec beacons = known_beacons(survey, readings)
  prove every signal in heard.signals { lists(readings, signal.beacon) }
  filter_keeps_distinct(heard.signals, beacon => survey.has(beacon))
  pigeonhole(counted, it => it.beacon, beacons)
  prove every beacon in beacons { heard.has(beacon) }
  pigeonhole(beacons, it => it, counted.map(it => it.beacon))
}

proof fn hearing_ignores_order(survey: Survey, a: [Reading], b: [Reading]) {
  require is_permutation(a, b)

  claim heard_in(survey, a) == heard_in(survey, b)

  pattern.order_is_ignored(a, b)
  scans.order_is_ignored(known_in(survey, a), known_in(survey, b))
}

proof fn hearing_ignores_faintness(survey: Survey, loss: Int, faint: [Reading], loud: [Reading]) {
  require is_fainter_by(loss, faint, loud)

  claim heard_in(survey, faint) == heard_in(survey, loud)

  pattern.faintness_is_ignored(loss, faint, loud)
  known_are_fainter(survey, loss, faint, loud)
  (known_faint, known_loud) = (known_in(survey, faint), known_in(survey, loud))
  scans.faintness_is_kept(loss, known_faint, known_loud)
}

proof fn known_are_fainter(survey: Survey, loss: Int, faint: [Reading], loud: [Reading]) {
  require is_fainter_by(loss, faint, loud)

  claim is_fainter_by(
    loss,
    faint.filter(it => survey.has(it.beacon)),
    loud.filter(it => survey.has(it.beacon)),
  )

  if loud.size > 0 {
    known_are_fainter(survey, loss, faint[..loud.size - 1], loud[..loud.size - 1])
  }
}

proof fn the_reply_follows_what_is_heard(survey: Survey, a: [u8], b: [u8]) {
  require is_readable(a), is_readable(b), differ_only_in_readings(a, b)
  require if heard_in(survey, listed(a)) returns in_a {
    if heard_in(survey, listed(b)) returns in_b { in_a == in_b }
  }

  claim if respond(survey, a) returns to_a {
    if respond(survey, b) returns to_b { to_a == to_b }
  }

  prove is_request(a) == is_request(b)

  if not is_request(a) { return }
  prove wire.heading(a) == wire.heading(b)
  if respond(survey, a) returns x {
    if respond(survey, b) returns y {
      prove x is not none and y is not none
      h = heard_in(survey, listed(a))
      g = heard_in(survey, listed(b))
      prove identical(h, g)
      prove x == y
    }
  }
}
