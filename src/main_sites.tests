// The whole command, at a site.
import server/scenarios
import ./main { river, run_at, with_tool }

// Reports, traces and refusals

test "a site's report names its sensors" with scenarios {
  with_tool(() => {
    run = run_at(river, "--range 500 --fading 0 --maps 0 --slots 400 ford:15,5:20")
    expect run.exit_code == 1 and run.stdout == """
      7 sensors at the site, with 1.4 neighbors on average. A majority is 4.

      Change 0: channel 20, decided by 6 of 7
        slot    1  sensor ford starts ballot 1.0 for channel 15
        slot    1  sensor weir starts ballot 1.5 for channel 20
        slot   44  sensor weir has a majority of promises for 1.5, and offers channel 20
        slot   50  sensor oak decides channel 20 on 4 acceptances of 1.5
        slot   59  sensor weir decides channel 20 on 4 acceptances of 1.5

      Still waiting: kopje.
      Not settled after 400 slots: 147 packets sent, 163 receptions, 6 collisions, 1 reset.

      """
  })
}

// A map's empty rows still have their indent.
fn empty_rows(count: Size) -> Text { List.filled(count, "  ").join("\n") }

test "a site's report has a map, with the dead and the undecided in their places" with scenarios {
  with_tool(() => {
    run = run_at(river, "--range 500 --fading 0 --dead weir --slots 200 --maps 1 ford:15")
    expect run.exit_code == 1 and run.stdout == """
      7 sensors at the site, with 1.4 neighbors on average. A majority is 4.

      Change 0: channel 15, decided by 5 of 7
        slot    1  sensor ford starts ballot 1.0 for channel 15
        slot   19  sensor ford has a majority of promises for 1.0, and offers channel 15
        slot   39  sensor ridge decides channel 15 on 4 acceptances of 1.0
        slot   45  sensor ford decides channel 15 on 4 acceptances of 1.0

        slot 45
         .
      {empty_rows(4)}
                                                                                   ><
                                                           ##       ##
      {empty_rows(2)}
                                                                          ##       ##
                                                     ##

      b3  holds promises from 3 tenths of the members, for the second rival (a, b, ...)
      B3  the same for acceptances    b+  a majority
      ##  decided    .  holds no votes    --  resetting    ><  dead

      Still waiting: kopje.
      Not settled after 200 slots: 85 packets sent, 110 receptions, 2 collisions, 0 resets.

      """
  })
}

test "a site's trace names its sensors" with scenarios {
  with_tool(() => {
    run = run_at("name,x,y\nford,0,0\nhide,300,400\n", "--range 500 --fading 0 --trace hide:26")
    expect run.exit_code == 0 and run.stdout == """
      slot 1: sensor hide proposes prepare change=0 ballot=1.1 channel=26 voters=01
      slot 1: sensor hide sends prepare change=0 ballot=1.1 channel=26 voters=01
      slot 1: sensor ford hears hide, who has news
      slot 2: sensor ford sends prepare change=0 ballot=1.1 channel=26 voters=11
      slot 2: sensor hide hears ford, who has news
      slot 2: sensor hide offers accept change=0 ballot=1.1 channel=26 voters=01
      slot 3: sensor hide sends accept change=0 ballot=1.1 channel=26 voters=01
      slot 3: sensor ford hears hide, who has news
      slot 3: sensor ford decides accept change=0 ballot=1.1 channel=26 voters=11
      slot 4: sensor ford sends accept change=0 ballot=1.1 channel=26 voters=11
      slot 4: sensor hide hears ford, who has news
      slot 4: sensor hide decides accept change=0 ballot=1.1 channel=26 voters=11

      """
  })
}

test "at a site too, the first and last sensors compete, and runs can be summed up" with scenarios {
  with_tool(() => {
    output = run_at(river, "--range 500 --slots 1").stdout
    expect output.contains("sensor ford starts ballot 1.0 for channel 15")
    expect output.contains("sensor kopje starts ballot 1.6 for channel 20")

    run = run_at(river, "--range 500 --dead kopje --dead 0 --runs 3 oak:11")
    expect run.exit_code == 0 and run.stdout.ends_with("3 of 3 runs settled.\n")
  })
}

test "a wrong site, or a wrong command line for one, exits with 2 and says why" with scenarios {
  (site, arguments, reason) = each(
    (river, "", "needs --range"),
    (river, "--range 500 --columns 12", "can't go with --columns or --rows"),
    (river, "--range 500 --rows 8", "can't go with --columns or --rows"),
    (river, "--range 500 hide:15,1:20", "lists sensor hide twice"),
    (river, "--range 500 Ford:15", "no sensor named Ford"),
    (river, "--range 500 --dead dam", "no sensor named dam"),
    (river, "--range 500 --dead 7", "there's no sensor 7: they're numbered from 0 to 6"),
    (river, "--range 500 --dead 2 --update oak@40", "sensor oak is dead"),
    (river, "--range 500 --site missing.csv", "no such file"),
    ("name,x,y\n", "--range 500", "no sensors"),
    ("name,x,y\nford,0,0\n\nford,300,400\noak,nan,0\n", "--range 500", "line 4"),
  )
  with_tool(() => {
    run = run_at(site, arguments)
    expect run.exit_code == 2 and run.stdout == ""
    expect run.stderr.contains(reason)
  })
}

// Distances

test "sensors exactly twice the range apart have a link, wherever they stand" with scenarios {
  site = each("name,x,y\na,100,0\nb,300,0\n", "name,x,y\na,100.1,0\nb,300.1,0\n")
  with_tool(() => {
    run = run_at(site, "--range 100 --fading 8 --runs 100 a:15")
    expect run.exit_code == 0 and run.stdout == """
                  least  median   most
      slots          16     927  4,479
      ballots         1       4      6
      packets         7      75    301
      collisions      0       0      0
      resets          0       1     12

      100 of 100 runs settled.

      """
  })
}

test "sensors a millimeter more than twice the range apart have no link" with scenarios {
  with_tool(() => {
    run = run_at("name,x,y\na,100.1,0\nb,300.101,0\n", "--range 100 --fading 8 --runs 100 a:15")
    expect run.exit_code == 1 and run.stdout == """
                   least  median    most
      slots       10,000  10,000  10,000
      ballots          6       7       8
      packets        533     614     659
      collisions       0       0       0
      resets           9      19      30

      0 of 100 runs settled. The first that didn't has --seed 1.

      """
  })
}

test "two equally distant senders collide, and one that's a millimeter nearer is heard"
    with scenarios {
  (sensors, outcome) = each(
    ("a,900,0\nb,1000,0\nc,1100,0", "a collision"),
    ("a,900.1,0\nb,1000.1,0\nc,1100.1,0", "a collision"),
    ("a,900.101,0\nb,1000.1,0\nc,1100.1,0", "a, who has news"),
  )
  arguments = "--range 150 --fading 0 --capture 0 --trace --seed 2 --slots 1"
  with_tool(() => {
    run = run_at("name,x,y\n{sensors}\n", arguments)
    expect run.exit_code == 1 and run.stdout == """
      slot 1: sensor a proposes prepare change=0 ballot=1.0 channel=15 voters=100
      slot 1: sensor a sends prepare change=0 ballot=1.0 channel=15 voters=100
      slot 1: sensor c proposes prepare change=0 ballot=1.2 channel=20 voters=001
      slot 1: sensor c sends prepare change=0 ballot=1.2 channel=20 voters=001
      slot 1: sensor b hears {outcome}

      """
  })
}

// These count as a meter apart.
const post = "name,x,y\ncam,512000.35,7250000.1\nmic,512000.35,7250000.4\n"

test "at a range of half a meter, fading can link two sensors on one post" with scenarios {
  with_tool(() => {
    run = run_at(post, "--range 0.5 --fading 12 --maps 0 cam:15")
    expect run.exit_code == 0 and run.stdout == """
      2 sensors at the site, with 0.0 neighbors on average. A majority is 2.

      Change 0: channel 15, decided by 2 of 2
        slot    1  sensor cam starts ballot 1.0 for channel 15
        slot   69  sensor cam starts ballot 2.0 for channel 15
        slot   71  sensor cam has a majority of promises for 2.0, and offers channel 15
        slot   76  sensor mic decides channel 15 on 2 acceptances of 2.0
        slot   80  sensor cam decides channel 15 on 2 acceptances of 2.0

      Settled in 80 slots: 16 packets sent, 6 receptions, 0 collisions, 0 resets.

      """
  })
}

test "at any shorter range, nothing links two sensors on one post" with scenarios {
  with_tool(() => {
    run = run_at(post, "--range 0.49 --fading 12 --maps 0 --slots 500 cam:15")
    expect run.exit_code == 1 and run.stdout == """
      2 sensors at the site, with 0.0 neighbors on average. A majority is 2.

      Change 0: undecided
        slot    1  sensor cam starts ballot 1.0 for channel 15
        slot   69  sensor cam starts ballot 2.0 for channel 15
        slot  190  sensor cam starts ballot 3.0 for channel 15

      Still waiting: cam, mic.
      Not settled after 500 slots: 32 packets sent, 0 receptions, 0 collisions, 1 reset.

      """
  })
}

test "the nearer sender is heard, even if a float can't hold the squares" with scenarios {
  site = "name,x,y\na,-3e200,4e200\nb,0,0\nc,6e200,0\n"
  with_tool(() => {
    run = run_at(site, "--range 6e200 --fading 0 --capture 3 --trace --seed 2 --slots 1")
    expect run.exit_code == 1 and run.stdout == """
      slot 1: sensor a proposes prepare change=0 ballot=1.0 channel=15 voters=100
      slot 1: sensor a sends prepare change=0 ballot=1.0 channel=15 voters=100
      slot 1: sensor c proposes prepare change=0 ballot=1.2 channel=20 voters=001
      slot 1: sensor c sends prepare change=0 ballot=1.2 channel=20 voters=001
      slot 1: sensor b hears a, who has news

      """
  })
}
