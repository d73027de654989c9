// Gathers the detections from all of a season's logs, by tag.
import ./detections { Detection, Limits }
import ./history { History }
import ./river { River }
import ./rows { cell, time_in }

pub type Season {
  pub readonly river: River,
  by_tag: Map<Text, List<Detection>>,
  pub readonly logs: ProofOnly<List<Text>>,
  pub readonly is_whole: ProofOnly<Bool>,  // False if a log was refused partway through.
}
  // A fish has the detections in its own rows of the logs, and no others.
  claim if @is_whole {
    every tag: Text, detection: Detection {
      is_filed(@by_tag, tag, detection)
        == any log in @logs { is_logged(@river, log, rows.count(log), tag, detection) }
    }
  }

  claim every _, heard in @by_tag { heard.size > 0 }

spec fn is_filed(by_tag: Map<Text, List<Detection>>, tag: Text, detection: Detection) -> Bool {
  by_tag.get(tag) is some(heard) and heard.has(detection)
}

// Whether this row of the log is this detection, of the fish with this tag.
pub spec fn is_detection_in(
  river: River,
  log: Str,
  at: Int,
  tag: [u8],
  detection: Detection,
) -> Bool {
  cell(log, at, "tag") == tag
    and river.is_heard_by(cell(log, at, "receiver"), time_in(log, at, "time"), detection)
}

// Whether one of the log's rows before `end` is this detection of this fish.
pub spec fn is_logged(river: River, log: Str, end: Int, tag: Text, detection: Detection) -> Bool {
  any at in 0..end { is_detection_in(river, log, at, tag, detection) }
}

// Whether each of the log's rows before `end` has a tag, and a receiver and a time that can be
// placed.
pub spec fn are_sound(river: River, log: Str, end: Int) -> Bool {
  every at in 0..end {
    cell(log, at, "tag") != "" and cell(log, at, "receiver") != "" and any detection: Detection {
      is_detection_in(river, log, at, cell(log, at, "tag"), detection)
    }
  }
}

pub fn Season.new(take river: River) -> Season {
  claim identical(result.river, old river) and result.logs == [] and result.is_whole

  Season { river, by_tag: Map(), logs: proof_only([]), is_whole: proof_only(true) }
}

// Every log that's accepted is such a file, and no list of tags is.
pub spec fn looks_like_log(text: Str) -> Bool {
  rows.has_heading(text, "receiver") and rows.has_heading(text, "time")
}

// A log may hold the detections of any receivers, in any order.
pub fn Season.read_log(edit self, text: Str) {
  claim identical(@river, old @river)
  claim if succeeds { @logs == old @logs + [text] and @is_whole == old @is_whole }

  claim if succeeds { looks_like_log(text) }

  // No row is passed over, and a sound log is accepted whatever was read before it.
  claim if succeeds {
    rows.has_one_line_rows(text) and are_sound(@river, text, rows.count(text))
  }

  claim if rows.is_well_formed_with(text, ["receiver", "time", "tag"])
      and rows.has_one_line_rows(text)
      and are_sound(@river, text, rows.count(text)) {
    succeeds
  }

  spec was_whole = @is_whole
  @is_whole = proof_only(false)
  var row = rows.Cursor(text, ["receiver", "time", "tag"])
  while row.next() {
    invariant row.source == text and row.columns == ["receiver", "time", "tag"]
    invariant every tag: Text, other: Detection {
      is_filed(@by_tag, tag, other)
        == (is_filed(old @by_tag, tag, other) or is_logged(@river, text, row.done, tag, other))
    }

    invariant are_sound(@river, text, row.done)

    detection = @river.locate(row, row.text(0), row.time(1))
    tag = row.text(2)
    prove is_detection_in(@river, text, row.done - 1, tag, detection)
    @by_tag.get_or_insert(tag, []).push(detection)
  }

  (@logs, @is_whole) = (proof_only(@logs + [text]), proof_only(was_whole))
}

pub fn Season.rows_read(self) -> Int {
  var total = 0
  for _, heard in @by_tag { total += heard.size }
  total
}

pub data Fish { tag: Text, history: History }

// What was heard of this fish, in the order that it was read.
pub spec fn Season.heard(self, tag: Text) -> [Detection] { @by_tag.get(tag) else [] }

// Returns every fish in order of tag, so that it doesn't matter which was heard first. Each one's
// detections are freed as its history is built, so the season is never in memory twice.
pub fn Season.into_fish(take self, limits: Limits) -> List<Fish> {
  claim every i in 0..result.size, j in 0..i { result[j].tag < result[i].tag }
  claim every tag: Text {
    result.any(fish => fish.tag == tag) == ((old self).heard(tag).size > 0)
  }

  claim every fish in result {
    history.build((old self).heard(fish.tag), limits) returns _
      and fish.history == history.build((old self).heard(fish.tag), limits)
  }

  spec season = self
  var by_tag = take @by_tag, fish = List<Fish>()
  tags = by_tag.keys().sorted()
  for at, tag in tags {
    invariant every i in at..tags.size { by_tag.get(tags[i]) == season.heard(tags[i]) }
    invariant fish.size == at and every i in 0..at {
      fish[i].tag == tags[i]
        and history.build(season.heard(tags[i]), limits) returns _
        and fish[i].history == history.build(season.heard(tags[i]), limits)
    }

    heard = by_tag.swap_remove(tag) else panic("each tag is listed once")
    fish.push(Fish { tag, history: history.build(heard, limits) })
  }

  fish
}

// Whether every row of these logs is somewhere in the others, perhaps with its time written another
// way.
pub spec fn are_rows_within(logs: [Text], others: [Text]) -> Bool {
  every log in logs, at in 0..rows.count(log) {
    any other in others, other_at in 0..rows.count(other) {
      cell(log, at, "receiver") == cell(other, other_at, "receiver")
        and time_in(log, at, "time") == time_in(other, other_at, "time")
        and cell(log, at, "tag") == cell(other, other_at, "tag")
    }
  }
}

// Whether two seasons were read from the same rows, in any order, however they were divided among
// the logs, and however often each was repeated.
pub spec fn have_same_rows(a: Season, b: Season) -> Bool {
  a.is_whole
    and b.is_whole
    and identical(a.river, b.river)
    and are_rows_within(a.logs, b.logs)
    and are_rows_within(b.logs, a.logs)
}

pub proof fn same_rows_give_same_fish(a: Season, b: Season, limits: Limits) {
  require have_same_rows(a, b)
  claim if a.into_fish(limits) returns first and b.into_fish(limits) returns second {
    first == second
  }

  prove every tag: Text, detection: Detection {
    is_filed(a.by_tag, tag, detection) == is_filed(b.by_tag, tag, detection)
  }

  if a.into_fish(limits) returns first and b.into_fish(limits) returns second {
    prove every tag: Text { (a.heard(tag).size > 0) == (b.heard(tag).size > 0) } by {
      if a.heard(tag).first() is some(detection) { prove is_filed(a.by_tag, tag, detection) }
      if b.heard(tag).first() is some(detection) { prove is_filed(b.by_tag, tag, detection) }
    }

    same_members_sorted(first.map(fish => fish.tag), second.map(fish => fish.tag), (x, y) => x < y)
    prove every i in 0..first.size { first[i] == second[i] } by {
      tag = first[i].tag
      prove second[i].tag == tag
      prove every detection in a.heard(tag) { is_filed(a.by_tag, tag, detection) }
      prove every detection in b.heard(tag) { is_filed(b.by_tag, tag, detection) }
      history.reading_order_is_ignored(a.heard(tag), b.heard(tag), limits)
    }
  }
}
