// What a connection may send, and how long it may take.
import server/scenarios { checkpoint, close, count_writes_containing, set_disk_fault, write_bytes }
import ./helpers { connect, send, token_of, with_server }

with scenarios

// ## Signing in

test "a client without a token is turned away, and its later lines aren't run" {
  with_server(() => {
    first_line = each("HELLO guess", "HELLO ", "HELLO east", "CERTIFY 1 0 WRITE a")
    reply = write_bytes("stranger", "{first_line}\nCERTIFY 1 0 WRITE a\n", 1s)
    expect reply.bytes() == "ERR denied\n"
    expect reply.is_closed()
    expect send("east", "CERTIFY 1 0 WRITE a") == "COMMITTED 1"
  })
}

test "a token has to be exact, and is never logged, saved or sent back" {
  with_server(() => {
    token = token_of("east")
    since = checkpoint()
    for guess in [
      "{token}0",
      "{token} ",
      " {token}",
      token.upper_ascii(),
      token[..token.size - 1],
    ] {
      reply = write_bytes("stranger", "HELLO {guess}\nSTATUS\n", 1s)
      expect reply.bytes() == "ERR denied\n" and reply.is_closed()
      close("stranger")
    }

    connect("again", "east")
    expect send("again", "CERTIFY 1 0 WRITE a") == "COMMITTED 1"

    // A connection can't become another replica's.
    expect send("west", "HELLO {token}") == "ERR unknown"
    expect since.places_reached(token).is_empty() and count_writes_containing(token) == 0
  })
}

// ## Lines and waits

test "a line that isn't a command closes the connection, and the lines after it aren't run" {
  with_server(() => {
    reply = write_bytes("east", "EHLO\nCERTIFY 1 0 WRITE a\n", 1s)
    expect reply.bytes() == "ERR unknown\n"
    expect reply.is_closed()
    expect send("west", "CERTIFY 1 0 WRITE") == "ERR bad"
    expect send("west", "CERTIFY 1 0 WRITE a") == "COMMITTED 1"
  })
}

test "requests that are sent together are each answered as soon as they're saved" {
  with_server(() => {
    set_disk_fault(:slow(2s))
    expect send("east", "CERTIFY 1 0 WRITE a\nCERTIFY 2 0 WRITE a") == "COMMITTED 1"
    expect write_bytes("east", "", 10s).bytes() == "COMMITTED 2\n"
  })
}

test "a transaction that's cut off isn't certified, since some of its reads may be missing" {
  with_server(() => {
    _ = write_bytes("east", "CERTIFY 1 0 WRITE a", 1s)
    close("east")
    expect send("west", "CERTIFY 1 0 READ a") == "COMMITTED 1"
  })
}

test "a line that takes over 30 seconds loses its connection, and changes nothing" {
  with_server(() => {
    line = "CERTIFY 1 0 WRITE a\n"
    began = checkpoint().at
    for byte in line.bytes {
      reply = write_bytes("east", [byte], 2s)
      expect reply.bytes().is_empty()
      if reply.is_closed() { break }
    }

    elapsed_ms = checkpoint().at - began
    expect 30_000 <= elapsed_ms <= 31_000
    connect("again", "east")
    expect send("again", "CERTIFY 1 0 WRITE b") == "COMMITTED 1"
  })
}

test "a long line waits its turn for 30 seconds, and a short one doesn't have to" {
  with_server(() => {
    set_disk_fault(:slow(1m))
    expect send("north", "CERTIFY 1 0 DATA ".pad_end(1 << 20, 'x')) == ""
    long = "CERTIFY 1 0 DATA ".pad_end(16 << 10, 'x')
    expect write_bytes("east", "{long}\n", 29s).bytes().is_empty()
    expect send("west", "FETCH 0") == "COMMITS 0 0"
    expect write_bytes("east", "", 2s).bytes() == "ERR full\n"

    set_disk_fault(:ok)
    expect write_bytes("north", "", 1m).bytes() == "COMMITTED 1\n"
    expect send("east", long) == "COMMITTED 2"
  })
}

test "a fetch that's waiting for a commit doesn't hold up a long transaction" {
  with_server(() => {
    expect send("west", "FETCH 0 WAIT {"60000".pad_start(1_040_000, '0')}") == ""
    expect send("east", "CERTIFY 1 0 DATA ".pad_end(16 << 10, 'x')) == "COMMITTED 1"
  })
}

test "a connection is closed once it has been silent for five minutes" {
  with_server(() => {
    expect not write_bytes("east", "", 295s).is_closed()
    expect write_bytes("east", "", 10s).is_closed()
  })
}
