// The whole command, with --coverage.
import server/scenarios { run_command }
import ./main { river, run_at, with_tool }

test "coverage says whose loss would cut others off, and exits with 1 if any is already"
    with scenarios {
  with_tool(() => {
    run = run_at(river, "--range 500 --coverage")
    expect run.exit_code == 1 and run.stdout == """
      7 sensors at the site, with 1.4 neighbors on average. A majority is 4.
      Group of 6, a majority: ford, hide, oak, ridge, pan, weir
      Group of 1: kopje
      Losing hide cuts off 1 sensor.
      Losing oak leaves no majority.
      Losing ridge leaves no majority.
      Losing pan cuts off 1 sensor.

      """
    expect run_at(river, "--range 500 --coverage --dead kopje").exit_code == 0
    expect run_at(river, "--range 500 --coverage --update oak@40") == run
  })
}

test "coverage with no majority group exits with 1" with scenarios {
  site = "name,x,y\npan,5000,0\nford,0,0\nhide,90,0\noak,180,0\nweir,5000,80\ndam,5000,160\n"
    + "gate,270,0\nOak,360,0\n"
  with_tool(() => {
    run = run_at(site, "--range 100 --dead gate --coverage")
    expect run.exit_code == 1 and run.stdout == """
      8 sensors at the site, with 1.5 neighbors on average. A majority is 5.
      Group of 3: pan, weir, dam
      Group of 3: ford, hide, oak
      Group of 1: Oak
      No group is a majority.

      """
  })
}

test "a ring has no weak point" with scenarios {
  site = "\u{feff}name,x,y\r\ncam-1, 512000.5, 7250000\r\nmic_1,512000.5,7250000\r\n\r\n"
    + " ne ,512100.5,7250100\r\nn,512000.5,7250100\r\ne,512100.5,7250000"
  with_tool(() => {
    run = run_at(site, "--range 100 --coverage")
    expect run.exit_code == 0 and run.stdout == """
      5 sensors at the site, with 2.8 neighbors on average. A majority is 3.
      Group of 5, a majority: cam-1, mic_1, ne, n, e
      No single loss cuts anyone off.

      """
  })
}

test "a grid's coverage begins as the same seed's report does" with scenarios {
  arguments = "--range 1.1 --slots 1 --seed {each(1..4)}"
  with_tool(() => {
    expect run_command("{arguments} --coverage").stdout.lines()[0]
      == run_command(arguments).stdout.lines()[0]
  })
}
