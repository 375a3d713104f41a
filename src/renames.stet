// The other names that a tree gives to functions. The runs keep the names that were uploaded.
import ./batches { FunctionName }

pub data Rename { from: FunctionName, to: FunctionName }

pub type Renames = List<Rename> where has_no_conflict(it), "can't have the same `from` twice"

fn has_no_conflict(pairs: [Rename]) -> Bool {
  claim result == pairs.all_distinct(pair => pair.from)

  var seen = Set<Text>()
  for pair in pairs {
    if not seen.add(pair.from) { return false }
  }

  true
}

// A name is looked up once, so a pair's `to` isn't renamed again.
pub spec fn renamed(name: Text, renames: [Rename]) -> Text {
  if renames.first_where(pair => pair.from == name) is some(pair) { pair.to } else { name }
}

pub spec fn shows(stack: [Text], renames: [Rename], name: Str) -> Bool {
  stack.any(uploaded => renamed(uploaded, renames) == name)
}

// Each pair has its effect, whatever the others say, and no other name changes.
pub proof fn pairs_apply(renames: Renames) {
  claim every pair in renames { renamed(pair.from, renames) == pair.to }
  claim every name: Text {
    renames.any(pair => pair.from == name) or renamed(name, renames) == name
  }
}
