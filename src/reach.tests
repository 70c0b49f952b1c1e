// The uncertainty of a shopper who's beside survey points that heard little or nothing.
import ./example { example_file, scan_at, with_poor_end }
import ./helpers { answer, ask }
import ./survey { Survey, SurveyFile }

test "a shopper where the surveyor heard nothing gets an uncertainty that covers them" {
  var file = example_file()
  heard = scan_at(3, 1500)
  for edit point in file.points {
    if point.corridor == 3 and point.along_cm >= 1500 { point.heard = [] }
  }

  expect answer(Survey.of(file), heard) is :located(position)
    and position.place.corridor.id == 3
    and (position.place.along - 1500).abs() <= position.uncertainty
}

test "points that heard nothing give the answers that leaving them out does" (picks: List<u8>) {
  whole = example_file()
  var blanked = copy whole
  for pick in picks {
    blanked.points[1 + Int(pick) % (whole.points.size - 1)].heard = []
  }

  with_blanks = Survey.of(blanked)
  without = Survey.of(SurveyFile { ..blanked, points: blanked.points.filter(it => it.heard != []) })
  for point in whole.points {
    expect answer(with_blanks, point.heard) == answer(without, point.heard)
  }
}

test "points that heard only a faint beacon or three don't make a wrong position look sure" {
  survey = each(with_poor_end(2000, [101]), with_poor_end(2000, [101, 102, 103]))
  expect ask(survey, scan_at(3, 2500)) == "floor -1, corridor 3, 1483±1517, exit 2 in 1517"
}

test "just two points that heard only a faint beacon don't make a wrong position look sure" {
  expect ask(with_poor_end(2500, [101]), scan_at(3, 3000))
    == "floor -1, corridor 3, 1618±1382, exit 2 in 1382"
}
