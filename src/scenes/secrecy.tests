// Plays games that differ in one mark on the whole server, and compares what it sends.
import server/scenarios
import ../main { with_marks }
import ../marks { Arrangement, Color }
import ./helpers { join, send, trio }

// All that Ann, and then Di, who is watching, are sent in a game in which they try every command.
fn sent_to_ann_and_di(truth: Arrangement, seed: u64) -> (Text, Text) {
  var to_ann = "", to_di = ""
  with_marks(truth, seed, () => {
    join(trio)
    to_ann.add(send("Ann", "start"))
    to_di.add(send("Di", "join di"))
    probes = "look\nname red\nname green\nname blue\nplay 0\nplay 4\nstart\nwalkthrough\nwalkthrough 1\nhelp"
    for player in trio {
      to_ann.add(send("Ann", probes))
      to_di.add(send("Di", probes))
      reply = send(player, "play 1")
      if player == "Ann" { to_ann.add(reply) }
    }
  })

  (to_ann, to_di)
}

// The lines that are added to the public history.
fn is_evidence(line: Str) -> Bool {
  line.starts_with("Round ") or line.starts_with("The bell rings.") or line.contains(" names ")
}

test "Ann's color changes nothing that she or a watcher is sent, until it changes the evidence"
    with scenarios {
  seed = u64(each(0..6))
  worlds = Color.all.map(color => sent_to_ann_and_di([color, :green, :blue], seed))
  for at, world in worlds {
    other = worlds[(at + 1) % 3]
    for (text, other_text) in [(world.0, other.0), (world.1, other.1)] {
      other_lines = other_text.lines()
      for number, line in text.lines() {
        if line != other_lines[number] and is_evidence(line) and is_evidence(other_lines[number]) {
          break
        }

        expect line == other_lines[number]
      }
    }
  }
}
