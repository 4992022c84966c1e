// What becomes of the lines that a client types, good and bad.
import server/scenarios { write_bytes }
import ../main { with_server }
import ./helpers { join, receive, send }
import ./puzzle { after_first_game }

test "the help explains passing, computer players, dismissal and whom the server is for"
    with scenarios {
  with_server(() => {
    help = send("Ann", "help")
    for words in [
      "You may pass instead",
      "\n  pass  ",
      "bot NAME LEVEL",
      "An easy one",
      "A sharp one",
      "dismiss NAME",
      "anyone in a room may dismiss",
      "for keeping quiet",
      "This server is for people who trust each other.",
    ] {
      expect help.contains(words)
    }
  })
}

test "a slip of the keyboard doesn't cost a player their place" with scenarios {
  with_server(() => {
    join(["Ann"])
    expect send("Ann", "") == ""
    expect send("Ann", "hlep").starts_with("I don't understand")
    expect write_bytes("Ann", [0xff, 0, '\n'], 1s).bytes().starts_with("I don't understand")
    expect send("Ann", "x".repeat(5000)) == "That line is too long.\n"
    expect send("Ann", "help").contains("join NAME")
  })
}

test "a bad number, color or name is refused as such, even before joining" with scenarios {
  with_server(() => {
    _ = receive("new")
    expect send("new", "play two") == "That needs a number.\n"
    expect send("new", "walkthrough last") == "That needs a number.\n"
    expect send("new", "name mauve") == "The colors are red, green and blue.\n"
    expect send("new", "bot a:b clever") == "A name is 1 to 16 letters or digits.\n"
    expect send("new", "join 007 ABCDEFGHIJKLMNOP") == "007 joins. In room abcdefghijklmnop: 007.\n"
  })
}

test "a player still hears the room while a line of theirs is unfinished" with scenarios {
  with_server(() => {
    size = each(4, 256, 257, 258, 512, 513, 5000)
    join(["Ann"])
    _ = write_bytes("Ann", " ".repeat(size), 1s)
    join(["Bo"])
    expect receive("Ann") == "Bo joins. In room lagoon: Ann, Bo.\n"

    // The end of a long line isn't a command, but the next line is.
    roll_call = "In room lagoon: Ann, Bo.\n"
    expect send("Ann", "look") == if size == 4 { roll_call } else { "That line is too long.\n" }
    expect send("Ann", "look") == roll_call
  })
}

test "lines before a `quit` are answered, and those after it aren't carried out" with scenarios {
  after_first_game(() => {
    seen = send("Ann", "look")
    reply = write_bytes("Ann", "look\nquit\nstart\n", 1s)
    expect reply.bytes().utf8_lossy() == "{seen}Goodbye.\n" and reply.is_closed()
    for hearer in ["Bo", "Cy"] { expect receive(hearer) == "Ann leaves.\n" }
  })
}
