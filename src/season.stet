// Gathers the detections from all of a season's logs, by tag.
import ./detections { Detection }
import ./river { River }
import ./rows { cell, time_in }

pub type Season {
  pub readonly river: River,
  by_tag: Map<Text, List<Detection>>,
  pub readonly logs: ProofOnly<List<Text>>,
  pub readonly is_whole: ProofOnly<Bool>,  // False if a log was refused partway through.
}
  // A fish has the detections in its own rows of the logs, and no others.
  claim if @is_whole {
    every tag: Text, detection: Detection {
      is_filed(@by_tag, tag, detection)
        == any log in @logs { is_logged(@river, log, rows.count(log), tag, detection) }
    }
  }

  claim every _, heard in @by_tag { heard.size > 0 }

spec fn is_filed(by_tag: Map<Text, List<Detection>>, tag: Text, detection: Detection) -> Bool {
  by_tag.get(tag) is some(heard) and heard.has(detection)
}

pub spec fn is_row(river: River, log: Str, at: Int, tag: [u8], detection: Detection) -> Bool {
  cell(log, at, "tag") == tag
    and river.is_heard_by(cell(log, at, "receiver"), time_in(log, at, "time"), detection)
}

// Whether one of the log's rows before `end` is this detection of this fish.
pub spec fn is_logged(river: River, log: Str, end: Int, tag: Text, detection: Detection) -> Bool {
  any at in 0..end { is_row(river, log, at, tag, detection) }
}

pub fn Season.new(take river: River) -> Season {
  claim identical(result.river, old river) and result.logs == [] and result.is_whole

  Season { river, by_tag: Map(), logs: proof_only([]), is_whole: proof_only(true) }
}

// A log may hold the detections of any receivers, in any order.
pub fn Season.read_log(edit self, text: Str) {
  claim identical(@river, old @river)
  claim if succeeds { @logs == old @logs + [text] and @is_whole == old @is_whole }

  // No row is passed over.
  claim if succeeds {
    every at in 0..rows.count(text) {
      any tag: Text, detection: Detection { is_row(@river, text, at, tag, detection) }
    }
  }

  spec was_whole = @is_whole
  @is_whole = proof_only(false)
  var row = rows.Cursor(text, ["receiver", "time", "tag"])
  while row.next() {
    invariant row.source == text and row.columns == ["receiver", "time", "tag"]
    invariant every _, heard in @by_tag { heard.size > 0 }
    invariant every tag: Text, other: Detection {
      is_filed(@by_tag, tag, other)
        == (is_filed(old @by_tag, tag, other) or is_logged(@river, text, row.done, tag, other))
    }

    invariant every at in 0..row.done {
      any tag: Text, other: Detection { is_row(@river, text, at, tag, other) }
    }

    detection = @river.locate(row, row.text(0), row.time(1))
    tag = row.text(2)
    prove is_row(@river, text, row.done - 1, tag, detection)
    @by_tag.get_or_insert(tag, []).push(detection)
  }

  (@logs, @is_whole) = (proof_only(@logs + [text]), proof_only(was_whole))
}

// Visits the tags in order of name, so that it doesn't matter which was heard first.
pub fn Season.each_fish(self, handle: fn(Str, [Detection])) {
  for tag in @by_tag.keys().sorted() { handle(tag, @by_tag[tag]) }
}
