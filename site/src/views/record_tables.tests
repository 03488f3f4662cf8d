import json
import test_tabs { css }
import ../helpers {
  FakeSpeaker, kind_of, listen_until, night_of, open_findings, open_page, saved_record,
  shown_record, start_drums,
}
import ../rules/night { levels }
import ../sound/speaker { Speaker }

with test_tabs, Speaker = FakeSpeaker {}

const some_record = `{"scores":[[["bell","buried"],{"rounds":9,"caught":2,"named":4}],`
  + `[["bass","exposed"],{"rounds":8,"caught":7,"named":6}],`
  + `[["bell","exposed"],{"rounds":3,"caught":1,"named":0}]]}`

test "the findings show each drum's rounds, catches and names, for each kind of hole" {
  tab = open_findings(night_of(11), record: some_record)
  expect shown_record(tab, :exposed)
    == ["Bass 8 7 6", "Conga 0 0 0", "Block 0 0 0", "Bell 3 1 0", "Cymbal 0 0 0"]
  expect shown_record(tab, :buried)
    == ["Bass 0 0 0", "Conga 0 0 0", "Block 0 0 0", "Bell 9 2 4", "Cymbal 0 0 0"]
  expect tab.texts(css(".record thead tr"))
    == ["Exposed Rounds Caught Named", "Buried Rounds Caught Named"]
}

test "the record outlasts a refusal to clear it, a replay, a reload and a new night" {
  tab = open_findings(night_of(11), record: some_record)
  tab.click("Clear the record")
  if each(true, false) { tab.click("Keep it") } else { tab.press("escape") }
  tab.click("Replay round 3")
  tab.reload()
  tab.click("Carry on")
  tab.click("Play another night")
  expect saved_record(tab) == json.decode<Record>(some_record)
}

test "a saved record that makes no sense is read as empty" {
  tab = open_findings(night_of(11), record: some_record)
  tab.store(:local, "record", each("[", some_record.replace(`"caught":7`, `"caught":9`)))

  // A page that's open goes on with the last record that it could read.
  expect shown_record(tab, :exposed)[0] == "Bass 8 7 6"
  tab.reload()
  tab.click("Carry on")
  expect tab.has_text(css(".record"), "No rounds yet") and not tab.is_visible("Clear the record")
}

// The page wrote these before it had a record. Round 6 is waiting for its pair.
const old_round_6 = `{"round":{"piece":{"circle":["conga","block","bell"],"beats":126,"beat_ms":230},"gap":{"drum":"bell","beat":84}},"answered_ms":60000}`

const old_night = `{"outcomes":[`
  + `{"round":{"piece":{"circle":["bass","conga"],"beats":42,"beat_ms":320},"gap":{"drum":"conga","beat":27}},"answered_ms":60000},`
  + `{"round":{"piece":{"circle":["bass","conga","block"],"beats":60,"beat_ms":320},"gap":{"drum":"conga","beat":33}},"answered_ms":60000},`
  + `{"round":{"piece":{"circle":["bass","conga","bell"],"beats":63,"beat_ms":290},"gap":{"drum":"bell","beat":42}},"answered_ms":60000},`
  + `{"round":{"piece":{"circle":["bass","conga","block"],"beats":90,"beat_ms":280},"gap":{"drum":"conga","beat":69}},"answered_ms":60000},`
  + `{"round":{"piece":{"circle":["bass","conga","block"],"beats":90,"beat_ms":280},"gap":{"drum":"conga","beat":78}},"answered_ms":60000},`
  + "{old_round_6}]}"

const old_totals = `{"exposed":{"caught":7,"missed":1},"buried":{"caught":0,"missed":9},`
  + `"pairs":{"alike":1,"only_exposed":0,"only_buried":7},"unpaired":[`
  + "{old_round_6}]}"

test "an older night and its totals carry on, and clearing the record leaves them alone" {
  set_time_limit(3m)
  tab = open_page()
  tab.store(:session, "night", old_night)
  tab.store(:local, "evidence", old_totals)
  tab.reload()
  tab.set_frame_rate(1)
  tab.click("Carry on")
  expect tab.is_visible("Round 7 of 11 · Exposed or buried?") and saved_record(tab) == Record {}

  var skipped = List<(Drum, Kind)>()
  for level in levels[6..] {
    hole = start_drums(tab, level.piece)
    skipped.push((hole.drum, kind_of(hole, level.piece)))
    listen_until(level.piece.end_ms() + 2000)
    tab.click("I can't tell who")
    tab.click(css("button.primary"))
  }

  for kind in Kind.all {
    expect shown_record(tab, kind)
      == Drum.all.map(drum => "{drum.title} {skipped.count(it => it == (drum, kind))} 0 0")
  }

  all_nights = `[aria-label="All your nights"]`
  expect tab.texts(css("{all_nights} .tally")) == ["4 of 11 missed", "11 of 11 missed"]
  expect tab.has_text(css(all_nights), "11 pairs counted")
  expect tab.texts(css(".panel h2")) == ["Buried strokes were easier to miss"]

  findings = tab.texts(css(".panel, .scoreboard"))
  kept = (tab.stored(:session, "night"), tab.stored(:local, "evidence"))
  tab.click("Clear the record")
  tab.click("Clear it")
  expect tab.has_text(css(".record"), "No rounds yet") and saved_record(tab) == Record {}
  expect tab.texts(css(".panel, .scoreboard")) == findings
  expect (tab.stored(:session, "night"), tab.stored(:local, "evidence")) == kept
}
