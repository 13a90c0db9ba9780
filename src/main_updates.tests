// The whole command, with --update.
import server/scenarios { run_command }
import ./main { river, run_at, stormy_arguments, with_tool }

// When an update happens, and how it shows

test "a trace shows each update once, and the sensor is down from the last" with scenarios {
  arguments = "--columns 1 --rows 1 --resets 0 --downtime 3 "
    + "--update 0@1 --update 0@1 --update 0@3 --trace"
  with_tool(() => {
    run = run_command(arguments)
    expect run.exit_code == 0 and run.stdout == """
      slot 1: sensor 0 is updated
      slot 3: sensor 0 is updated
      slot 6: sensor 0 proposes prepare change=0 ballot=1.0 channel=15 voters=1
      slot 6: sensor 0 offers accept change=0 ballot=1.0 channel=15 voters=1
      slot 7: sensor 0 sends accept change=0 ballot=1.0 channel=15 voters=1
      slot 7: sensor 0 decides accept change=0 ballot=1.0 channel=15 voters=1

      """
  })
}

test "a report counts the updates that happened" with scenarios {
  arguments = "--range 500 --fading 0 --resets 0 --dead kopje --maps 0 "
    + "--update weir@1 --update hide@9000 ford:15"
  with_tool(() => {
    run = run_at(river, arguments)
    expect run.exit_code == 0 and run.stdout == """
      7 sensors at the site, with 1.4 neighbors on average. A majority is 4.

      Change 0: channel 15, decided by 6 of 7
        slot    1  sensor ford starts ballot 1.0 for channel 15
        slot   31  sensor ford has a majority of promises for 1.0, and offers channel 15
        slot   34  sensor ridge decides channel 15 on 4 acceptances of 1.0
        slot   58  sensor ford decides channel 15 on 4 acceptances of 1.0

      Settled in 58 slots: 50 packets sent, 61 receptions, 2 collisions, 0 resets, 1 update.

      """
  })
}

test "an update that's due after the end doesn't change the run" with scenarios {
  with_tool(() => {
    plain = run_command(stormy_arguments).stdout
    late = run_command("{stormy_arguments} --update 0@9223372036854775807").stdout
    expect late == "{plain.trim_suffix(".\n")}, 0 updates.\n"
  })
}

test "a map shows an updated sensor as resetting" with scenarios {
  arguments = "--columns 3 --rows 1 --fading 0 --resets 0 --downtime 50 --update 2@1 --maps 2 0:15"
  with_tool(() => {
    run = run_command(arguments)
    expect run.exit_code == 0 and run.stdout == """
      3 sensors in a field of 3 by 1, with 1.3 neighbors on average. A majority is 2.

      Change 0: channel 15, decided by 3 of 3
        slot    1  sensor 0 starts ballot 1.0 for channel 15
        slot    3  sensor 0 has a majority of promises for 1.0, and offers channel 15
        slot    4  sensor 1 decides channel 15 on 2 acceptances of 1.0
        slot   69  sensor 2 decides channel 15 on 2 acceptances of 1.0

        slot 34     slot 69
        ## ## --    ## ## ##

      b3  holds promises from 3 tenths of the members, for the second rival (a, b, ...)
      B3  the same for acceptances    b+  a majority
      ##  decided    .  holds no votes    --  resetting    ><  dead

      Settled in 69 slots: 13 packets sent, 14 receptions, 0 collisions, 0 resets, 1 update.

      """
  })
}

test "an update doesn't cost a sensor its decision" with scenarios {
  arguments = "--columns 5 --rows 1 --fading 0 --resets 0 --update 2@42 --update 3@42 --maps 3 0:15"
  with_tool(() => {
    run = run_command(arguments)
    expect run.exit_code == 0 and run.stdout == """
      5 sensors in a field of 5 by 1, with 1.6 neighbors on average. A majority is 3.

      Change 0: channel 15, decided by 5 of 5
        slot    1  sensor 0 starts ballot 1.0 for channel 15
        slot   29  sensor 0 has a majority of promises for 1.0, and offers channel 15
        slot   38  sensor 2 decides channel 15 on 3 acceptances of 1.0
        slot   91  sensor 0 decides channel 15 on 3 acceptances of 1.0

        slot 30           slot 60           slot 91
        A2 a+ a+ a+ a+    A4 A4 ## ## ##    ## ## ## ## ##

      b3  holds promises from 3 tenths of the members, for the second rival (a, b, ...)
      B3  the same for acceptances    b+  a majority
      ##  decided    .  holds no votes    --  resetting    ><  dead

      Settled in 91 slots: 46 packets sent, 48 receptions, 1 collision, 0 resets, 2 updates.

      """
  })
}

test "a survey makes the same updates in every run" with scenarios {
  arguments = "--columns 1 --rows 1 --resets 0 --downtime 3 --update 0@1 --runs 3"
  with_tool(() => {
    run = run_command(arguments)
    expect run.exit_code == 0 and run.stdout == """
                  least  median  most
      slots           5       5     5
      ballots         1       1     1
      packets         0       1     2
      collisions      0       0     0
      resets          0       0     0

      3 of 3 runs settled.

      """
  })
}

// Abstaining

test "a trace says that a sensor abstains, after each of its updates" with scenarios {
  arguments = "--columns 3 --rows 1 --dead 2 --resets 0 --fading 0 "
    + "--update 1@3 --update 1@5 --slots 6 --trace 0:15"
  with_tool(() => {
    run = run_command(arguments)
    expect run.exit_code == 1 and run.stdout == """
      slot 1: sensor 0 proposes prepare change=0 ballot=1.0 channel=15 voters=100
      slot 2: sensor 0 sends prepare change=0 ballot=1.0 channel=15 voters=100
      slot 2: sensor 1 hears 0, who has news
      slot 3: sensor 1 is updated, and abstains from change 0
      slot 3: sensor 0 sends prepare change=0 ballot=1.0 channel=15 voters=100
      slot 4: sensor 0 sends prepare change=0 ballot=1.0 channel=15 voters=100
      slot 5: sensor 1 is updated, and abstains from change 0

      """
  })
}

test "a report says who abstains, and that the rest are no majority" with scenarios {
  arguments = "--range 500 --dead kopje --maps 0 --slots 400 "
    + "--update hide@20 --update oak@20 --update ridge@20 ford:15"
  with_tool(() => {
    run = run_at(river, arguments)
    expect run.exit_code == 1 and run.stdout == """
      7 sensors at the site, with 1.4 neighbors on average. A majority is 4.

      Change 0: undecided
        slot    1  sensor ford starts ballot 1.0 for channel 15
        slot   72  sensor ford starts ballot 2.0 for channel 15
        slot  327  sensor ford starts ballot 3.0 for channel 15

      Abstaining from change 0: hide, oak, ridge. The other living sensors are no majority.
      Still waiting: ford, hide, oak, ridge, pan, weir.
      Not settled after 400 slots: 169 packets sent, 223 receptions, 10 collisions, 3 resets, 3 updates.

      """
  })
}

test "ten sensors that abstain are listed, even if they're down" with scenarios {
  updates = List.filled_by(11, at => "--update {at + 1}@30").join(" ")
  with_tool(() => {
    run = run_command("--columns 6 --rows 4 --maps 0 --slots 30 {updates} 0:15")
    expect run.exit_code == 1 and run.stdout == """
      24 sensors in a field of 6 by 4, with 5.3 neighbors on average. A majority is 13.

      Change 0: undecided
        slot    1  sensor 0 starts ballot 1.0 for channel 15
        slot   30  sensor 0 has a majority of promises for 1.0, and offers channel 15

      Abstaining from change 0: 1, 2, 3, 4, 5, 6, 7, 8, 9, 10 and 1 more.
      Still waiting: 0, 1, 2, 3, 4, 5, 6, 7, 8, 9 and 14 more.
      Not settled after 30 slots: 123 packets sent, 254 receptions, 77 collisions, 0 resets, 11 updates.

      """
  })
}

test "each change that sensors abstain from has its own line" with scenarios {
  arguments = "--columns 5 --rows 1 --fading 0 --resets 0 --downtime 200 --maps 0 --slots 100 "
    + "--update 4@28 --update 1@60 --update 2@60 --update 3@60 0:15 0:20"
  with_tool(() => {
    run = run_command(arguments)
    expect run.exit_code == 1 and run.stdout == """
      5 sensors in a field of 5 by 1, with 1.6 neighbors on average. A majority is 3.

      Change 0: channel 15, decided by 4 of 5
        slot    1  sensor 0 starts ballot 1.0 for channel 15
        slot   30  sensor 0 has a majority of promises for 1.0, and offers channel 15
        slot   37  sensor 2 decides channel 15 on 3 acceptances of 1.0
        slot   46  sensor 0 decides channel 15 on 3 acceptances of 1.0

      Change 1: undecided
        slot   47  sensor 0 starts ballot 1.0 for channel 20
        slot   59  sensor 0 has a majority of promises for 1.0, and offers channel 20

      Abstaining from change 0: 4.
      Abstaining from change 1: 1, 2, 3. The other living sensors are no majority.
      Still waiting: 0, 1, 2, 3, 4.
      Not settled after 100 slots: 52 packets sent, 50 receptions, 2 collisions, 0 resets, 4 updates.

      """
  })
}

test "a ballot that's started after an update isn't written like the forgotten one" with scenarios {
  arguments = "--columns 5 --rows 1 --resets 0 --seed 3 --update 4@13"
  with_tool(() => {
    story = run_command(arguments).stdout
    expect story.contains("slot    1  sensor 4 starts ballot 1.4 for")
    expect story.contains("slot   89  sensor 4 starts ballot 1.4u1 for")
    output = run_command("{arguments} --trace").stdout
    expect output.contains("slot 89: sensor 4 proposes prepare change=0 ballot=1.4u1 channel=20")
  })
}

test "an updated proposer that keeps resetting still starts a ballot" with scenarios {
  with_tool(() => {
    run = run_command("--columns 3 --rows 2 --resets 0.1 --update 0@10 --maps 0 0:15")
    expect run.exit_code == 0 and run.stdout == """
      6 sensors in a field of 3 by 2, with 3.3 neighbors on average. A majority is 4.

      Change 0: channel 15, decided by 6 of 6
        slot    1  sensor 0 starts ballot 1.0 for channel 15
        slot   54  sensor 0 starts ballot 1.0u1 for channel 15
        slot  121  sensor 0 has a majority of promises for 1.0u1, and offers channel 15
        slot  136  sensor 5 decides channel 15 on 4 acceptances of 1.0u1
        slot  553  sensor 0 decides channel 15 on 4 acceptances of 1.0u1

      Settled in 553 slots: 111 packets sent, 130 receptions, 5 collisions, 176 resets, 1 update.

      """
  })
}
