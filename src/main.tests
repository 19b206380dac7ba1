// Scenes of the server as a whole. Those of each kind of request are in scenes/.
import server/scenarios { checkpoint, kill, main_host, send_sigterm, start, wait }
import ./model
import ./scenes/helpers { lose_power_and_restart, replicas, send, start_again, with_server }

with scenarios

// ## Starting and stopping

test "a replica can sign in with a token of 512 bytes in hex" {
  token = "a7".repeat(512)
  with_server(() => {
    send_sigterm()
    start(["TOKENS=east:{token}"])
    expect send("new", "HELLO {token}") == "OK east"
  })
}

test "the longest token that the server starts with can sign in" {
  longest = "t".repeat(16_384)
  with_server(() => {
    send_sigterm()
    since = checkpoint()
    start(["TOKENS=east:{longest}t"])
    expect since.exit_codes() == [2]

    start(["TOKENS=east:{longest}"])
    expect send("new", "HELLO {longest}") == "OK east"
  })
}

test "the server won't start with a replica whose name would break a reply" {
  with_server(() => {
    send_sigterm()
    since = checkpoint()
    start([`TOKENS={"0123456789abcdef":"far east"}`])
    expect since.exit_codes() == [2]
  })
}

test "after its log is cut short, the server tells a replica that's ahead of it" {
  with_server(() => {
    for id in 1..=100 {
      expect send("east", "CERTIFY {id} {id - 1} WRITE {id}") == "COMMITTED {id}"
    }

    kill()
    main_host().edit_disk(disk => {
      edit log = disk.files["data/state.1"]
      written = log.find_last_where(byte => byte != 0) else panic("it has the commits")
      log.truncate(written * 3 / 10)
    })

    start_again()
    for request in ["JOIN 100", "FETCH 100"] { expect send("east", request) == "ERR too_new" }
  })
}

test "a shutdown doesn't wait for a replica that's idle, or waiting for a commit" {
  with_server(() => {
    expect send("east", "CERTIFY 1 0 WRITE a") == "COMMITTED 1"
    expect send("west", "FETCH 1 WAIT 60000") == ""
    since = checkpoint()
    send_sigterm()
    expect since.exit_codes() == [0]
    elapsed_ms = checkpoint().at - since.at
    expect elapsed_ms < 1000
  })
}

// ## Everything together

test "the server agrees with the model, through sweeps and power failures" (seed: u32) {
  with_server(() => {
    for replica in replicas { expect send(replica, "LEAVE") == "OK" }

    var run = model.Run(replicas, seed)
    for _ in 0..3 {
      for _ in 0..35 { run.step(send, time => wait(time)) }

      run.check_history(send)
      lose_power_and_restart()
      run.check_history(send)
    }
  })
}
