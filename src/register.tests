// Takes the server and a plain register through the same drawn additions, amendments, handovers and
// erasures. The register shares no code with the service, and is told which spellings are one name.
import json { Json }
import random { Rng }
import server/scenarios { kill, start, TestClient }
import ./school { add_pupil, amend, hand_over, hire, log_in, refusal, with_server }

with scenarios

const spellings: List<List<Text>> = [
  ["Zoë Ng", "ZOË NG", " zoë\t ng ", "Zoe\u{308}\u{a0}Ng"],
  ["Zoe Ng", "zoe  ng", "\u{feff}Zoe N\u{ad}g \u{200b}"],
  ["Işık O'Neil", "IŞIK O’NEİL"],
  ["Zoë-Ng", "ZOË-NG\n"],
]

const birth_dates: List<Text> = ["2019-03-01", "2019-01-03"]

data Entry is Json { id: Text, name: Text, born: Text, teacher_id: Text }

fn Entry.matches(self, other: Entry) -> Bool {
  @born == other.born and spellings.any(names => names.has(@name) and names.has(other.name))
}

data Caller { client: TestClient, id: Text, is_coordinator: Bool = false }

fn Caller.list(self, register: [Entry]) -> List<Entry> {
  register.filter(entry => @is_coordinator or entry.teacher_id == @id)
}

fn pick<T: Copy>(edit rng: Rng, choices: [T]) -> T { choices[rng.below(choices.size)] }

// Adds a pupil, or amends the one that's given. Returns the reply's status.
fn write(edit rng: Rng, caller: Caller, edit register: List<Entry>, was: Entry?) -> Int {
  names = pick(edit rng, spellings)
  entry = Entry {
    id: was?.id else "",
    name: pick(edit rng, names),
    born: pick(edit rng, birth_dates),
    teacher_id: was?.teacher_id else caller.id,
  }

  is_namesake = rng.chance(0.25)
  reply = if was is none {
    add_pupil(caller.client, entry.name, entry.born, is_namesake)
  } else {
    amend(caller.client, "/pupils/{entry.id}", entry.name, entry.born, is_namesake)
  }

  clashes = caller.list(register).filter(other => {
    other.id != entry.id and other.matches(entry) and not (was is some(it) and other.matches(it))
  })

  if clashes.first() is some(first) and not is_namesake {
    expect refusal(reply) == "409 duplicate_pupil" and reply.text_at("message").contains(first.id)
  } else if register.find_where(it => it.id == entry.id) is some(at) {
    expect reply.status() == 200
    register[at] = entry
  } else {
    expect reply.status() == 201
    register.push(Entry { ..entry, id: reply.text_at("id") })
  }

  reply.status()
}

fn teacher(name: Str) -> Caller {
  (client, id) = hire(name)
  Caller { client, id }
}

fn coordinator() -> Caller {
  client = log_in("cora")
  pupil = add_pupil(client, "Pip")
  expect client.delete("/pupils/{pupil.text_at("id")}").status() == 204
  Caller { client, id: pupil.text_at("teacher_id"), is_coordinator: true }
}

// Returns each outcome that it met.
fn compare(seed: Int) -> Set<Text> {
  var rng = random.new(seed), register = List<Entry>(), met = Set<Text>()
  cora = coordinator()
  callers = [teacher("ann"), teacher("bo"), cora]
  for step in 0..48 {
    caller = pick(edit rng, callers)
    visible = caller.list(register)
    match (rng.below(10), rng.choice(visible)) {
      (0, some(entry)) => {
        expect cora.client.delete("/pupils/{entry.id}").status() == 204
        register.retain(it => it.id != entry.id)
      }
      (1, some(entry)) => {
        teacher_id = pick(edit rng, callers).id
        expect hand_over(cora.client, "/pupils/{entry.id}", teacher_id).status() == 200
        for edit it in register {
          if it.id == entry.id { it.teacher_id = teacher_id }
        }
      }
      (2..=5, some(entry)) => met.add("amend {write(edit rng, caller, edit register, entry)}")
      else => met.add("add {write(edit rng, caller, edit register, none)}")
    }

    if step == 32 {
      kill()
      start([])
    }

    expect json.decode<List<Entry>>(cora.client.get("/pupils").json_at("items")) == register
  }

  met
}

test "the server agrees with the register" (seed: Int) {
  set_time_limit(5m)
  with_server(() => { _ = compare(seed) })
}

test "the drawn additions and amendments are both accepted and refused" {
  with_server(() => {
    expect compare(1) == Set.of(["add 201", "add 409", "amend 200", "amend 409"])
  })
}
