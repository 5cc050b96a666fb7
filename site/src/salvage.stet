// Reads a notebook from saved text, and rescues what it can if that's damaged.
import json

import ./notebook { Entry, Notebook }

// The notebook is none if the text isn't one at all.
pub data Salvage { notebook: Notebook?, has_lost_marks: Bool }

// Leaves out each entry that can't be read.
pub fn salvage(text: Str) -> Salvage {
  if json.try_decode<Notebook>(text) is some(whole) {
    return Salvage { notebook: whole, has_lost_marks: false }
  }

  loose = LooseLeaves.split(text) else return Salvage { notebook: none, has_lost_marks: true }
  rescued = loose.rebind()
  Salvage { has_lost_marks: rescued.entries.size < loose.leaves.size, notebook: rescued }
}

// A notebook that's been taken apart, with each entry still as JSON. Damage can repeat a title.
data LooseLeaves { leaves: List<Leaf>, last_played: Text }
data Leaf { title: Text, text: Text }

fn LooseLeaves.split(text: Str) -> LooseLeaves? {
  options = json.Options { allow_duplicates: true, keep_deeper_raw: true, max_depth: 2 }
  document = json.parse_with(text, options) catch _ { return none }
  var leaves = List<Leaf>()
  for member in try document.at("entries").as_object() {
    leaves.push(Leaf { title: member.name, text: member.value.json() })
  }

  LooseLeaves { leaves, last_played: document.at("last_played").as_text() else "" }
}

fn LooseLeaves.rebind(self) -> Notebook {
  // A herd with a readable leaf is never lost, whatever has become of the others.
  claim every leaf in @leaves {
    json.try_decode<Entry>(leaf.text) is none or result.entries.has(leaf.title)
  }

  // And a herd only gets what a leaf of its own says.
  claim every title, entry in result.entries {
    any leaf in @leaves {
      leaf.title == title and json.try_decode<Entry>(leaf.text) == entry
    }
  }

  var notebook = Notebook { last_played: @last_played }
  for leaf in @leaves {
    notebook.entries[leaf.title] = json.try_decode<Entry>(leaf.text) else continue
  }

  notebook
}

// What goes into storage comes out the same, with no word of a loss.
pub proof fn reads_back(notebook: Notebook) {
  claim salvage(json.encode(notebook)).notebook == notebook
  claim not salvage(json.encode(notebook)).has_lost_marks
}
