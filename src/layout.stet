// The canal as the manager writes it, with names in place of positions.
import error
import json { Json }
import ./canal { Canal, Draw, Gate, Loss, Share, Stretch }
import ./units { Flow, Name }

pub data StretchEntry {
  name: Name,
  parent: Name? = none,
  share: Share = 1,
  loss: Loss,
  minimum_flow: Flow,
}

pub data GateEntry { name: Name, stretch: Name, draw: Draw }

pub type StretchEntries = List<StretchEntry> where it.size <= canal.max_stretches
pub type GateEntries = List<GateEntry> where it.size <= canal.max_gates

pub data Layout is Json { stretches: StretchEntries, gates: GateEntries }

fn invalid(field: Str, take reason: error.Sentence) -> error.Error {
  error.with_field(error.bad_request(reason, code: "bad_canal"), field)
}

pub fn Layout.to_canal(self) -> Canal {
  var positions = Map<Text, Size>(), stretches = List<Stretch>()
  for at, StretchEntry { name, parent: parent_name, share, loss, minimum_flow } in @stretches {
    if positions.has(name) {
      fail invalid("stretches[{at}].name", "That name is used twice.")
    }

    var parent: Size? = none
    if parent_name is some(above) {
      parent = positions.get(above)
        else fail invalid("stretches[{at}].parent", "A parent must be listed before its branches.")
    }

    positions[name] = at
    stretches.push(Stretch { name, parent, share, loss, minimum: minimum_flow })
  }

  var gate_names = Set<Text>(), gates = List<Gate>()
  for at, gate in @gates {
    if gate_names.has(gate.name) { fail invalid("gates[{at}].name", "That name is used twice.") }
    stretch = positions.get(gate.stretch)
      else fail invalid("gates[{at}].stretch", "There's no such stretch.")
    gate_names.add(gate.name)
    gates.push(Gate { name: gate.name, stretch, draw: gate.draw })
  }

  Canal { stretches, gates }
}

pub fn Layout.of(network: Canal) -> Layout {
  Layout {
    stretches: network.stretches.map(stretch => StretchEntry {
      name: stretch.name,
      parent: stretch.parent.map(parent => network.stretches[parent].name),
      share: stretch.share,
      loss: stretch.loss,
      minimum_flow: stretch.minimum,
    }),
    gates: network.gates.map(gate => GateEntry {
      name: gate.name,
      stretch: network.stretches[gate.stretch].name,
      draw: gate.draw,
    }),
  }
}
