// A few common symptoms, for a foreman who'd rather not start from a blank page. They come with no
// repairs, since the order should only ever reflect this workshop's own.
import calls
import server/backend { Staff, Tx }
import ../share/ranking { Minutes }
import ./names { can_be_seen }
import ./rules { is_consistent }
import ./state { Cause, CauseDetails, Note, State, Symptom, SymptomDetails, Title }

export mutation load(foreman: Staff, edit db: State, edit tx: Tx) {
  if db.symptoms.size() > 0 {
    fail calls.invalid("The examples can only be loaded into an empty book.")
  }

  for example in [no_start(), black_smoke(), slow_air(), adblue_warning(), trailer_lights()] {
    invariant if is_consistent(old db) { is_consistent(db) }

    symptom_id = tx.new_id()
    db.symptoms.insert(symptom_id, Symptom { details: example.symptom })
    for details in example.causes {
      invariant if is_consistent(old db) { is_consistent(db) }

      db.causes.insert(tx.new_id(), Cause {
        symptom_id,
        details,
        editor_id: foreman.id,
        edited_at: tx.now,
      })
    }
  }
}

data Example { symptom: SymptomDetails, causes: List<CauseDetails> }
  where can_be_seen(symptom.title) and causes.all(it => can_be_seen(it.title))

fn cause(title: Title, minutes: Minutes, instructions: Note) -> CauseDetails {
  CauseDetails { title, minutes, instructions }
}

fn no_start() -> Example {
  Example {
    symptom: SymptomDetails {
      title: "Cranks but won't start",
      system: :engine,
      notes: "Non-starter. The engine turns over at its usual speed.",
    },
    causes: [
      cause("Air in the fuel", 10, "Work the hand primer. It should go hard, and stay hard."),
      cause(
        "Blocked or waxed fuel filter",
        15,
        "Drain the bowl, and look for water, sludge or wax.",
      ),
      cause(
        "Immobiliser not releasing",
        3,
        "Watch its lamp while cranking, and try the spare key.",
      ),
      cause(
        "Crank sensor fault",
        12,
        "Read engine speed on the tester while cranking. Zero is a fault.",
      ),
      cause("Injector leaking back", 60, "Do a leak-off test. Never crack a high-pressure pipe."),
    ],
  }
}

fn black_smoke() -> Example {
  Example {
    symptom: SymptomDetails {
      title: "Low power and black smoke",
      system: :engine,
      notes: "Worst when loaded or climbing. Often comes with P0299, underboost.",
    },
    causes: [
      cause("Blocked air filter", 5, "Read the restriction gauge, and look at the element."),
      cause(
        "Split boost hose",
        10,
        "Feel along each hose for splits, and look for oil mist at the clamps.",
      ),
      cause(
        "EGR valve stuck open",
        25,
        "Cycle it from the tester, and compare asked and actual positions.",
      ),
      cause(
        "Cracked intercooler",
        35,
        "Cap it and test it at the maker's pressure. It should hold.",
      ),
      cause(
        "Worn turbo",
        45,
        "With the engine off and cold, check the shaft for play and the blades for rub marks.",
      ),
    ],
  }
}

fn slow_air() -> Example {
  Example {
    symptom: SymptomDetails {
      title: "Air pressure is slow to build",
      system: :brakes,
      notes: "The buzzer stays on. Chock the wheels, and drain the tanks before opening a line.",
    },
    causes: [
      cause(
        "Leaking trailer coupling",
        4,
        "Spray the couplings and coiled lines with soapy water.",
      ),
      cause(
        "Dryer purge valve stuck open",
        6,
        "Listen at the dryer's exhaust. It should be quiet until cut-out.",
      ),
      cause(
        "Leaking brake chamber",
        20,
        "Listen at each chamber, with the brakes off and then on.",
      ),
      cause(
        "Worn compressor",
        50,
        "Time the build-up against the maker's figure, and look for oil in the pipe.",
      ),
    ],
  }
}

fn adblue_warning() -> Example {
  Example {
    symptom: SymptomDetails {
      title: "AdBlue warning and derate",
      system: :exhaust,
      notes: "Limp mode, or a countdown to it. Often comes with P20EE.",
    },
    causes: [
      cause(
        "Diluted or dirty AdBlue",
        5,
        "Test a sample with the refractometer. It should read 32.5%.",
      ),
      cause(
        "Crystallised dosing valve",
        30,
        "Take it out once the exhaust is cold, and run the dosing test.",
      ),
      cause(
        "NOx sensor fault",
        20,
        "Compare the readings before and after the catalyst, fully warm.",
      ),
    ],
  }
}

fn trailer_lights() -> Example {
  Example {
    symptom: SymptomDetails { title: "Trailer lights flicker or are out", system: :electrics },
    causes: [
      cause("Blown trailer fuse", 2, "Test both sides of the fuse. If it has blown, find out why."),
      cause("Corroded plug or socket", 4, "Look for green or spread pins, and try another lead."),
      cause(
        "Bad earth",
        12,
        "Measure the drop from the lamp's earth to the chassis, with the lights on.",
      ),
      cause(
        "Chafed loom",
        40,
        "Follow the loom along the chassis, flexing it at each cross-member.",
      ),
    ],
  }
}
