// What `check` prints for files that have no mistakes.
import server/scenarios { CommandResult, run_command }
import ../main { with_example_day, with_files }
import ../samples

test "check prints each producer's report" with scenarios {
  [ann, bob, cy] = samples.reports().map(own => own.plain_text()) else panic("there are three")
  with_example_day(() => {
    expect run_command("check log slots") == CommandResult {
      stdout: "To ann@tv.example: {ann}\nTo bob@tv.example: {bob}\nTo cy@tv.example: {cy}\n",
    }
  })
}

test "files are read as a spreadsheet saves them, whatever the order and case of their headings"
    with scenarios {
  log = """
    \u{feff},,
    Out, In ,Note,SLOT,Producer,Program,note
    18;29;30;00, 18;00;00;00 ,live,"Six, late",ann@TV.example,"The ""Six"" News",
    ,,,,,,
    19:10:00;00,19:00:00;00,,seven,bob@tv.example,Café Talk,x

    """
  slots = """
    \u{feff}Tolerance,Slot,Length
    0.5,"Six, late",00:29:30

    0,seven,0:09:59.999

    """
  with_files(log.replace("\n", "\r\n"), slots.replace("\n", "\r\n"), () => {
    expect run_command("check log slots") == CommandResult {
      stdout: """
        To ann@tv.example: 0 of 1 program flagged.

                                           Label        Label        Label                True elapsed         Slot  Difference  Tolerance
        Program         Result  Slot       in           out          duration     Frames          time       length   (seconds)  (seconds)
        The "Six" News  ok      Six, late  18:00:00;00  18:29:30;00  00:29:30;00   53046   0:29:29.968  0:29:30.000      -0.032      0.500

        {samples.about_labels}

        To bob@tv.example: 1 of 1 program flagged.

                                  Label        Label        Label                True elapsed         Slot  Difference  Tolerance
        Program    Result  Slot   in           out          duration     Frames          time       length   (seconds)  (seconds)
        Café Talk  OVER    seven  19:00:00;00  19:10:00;00  00:10:00;00   17982   0:09:59.999  0:09:59.999      +0.000      0.000

        {samples.about_labels}


        """,
    }
  })
}

test "a length on the edge of its tolerance fits, and one that misses by any amount is flagged"
    with scenarios {
  log = """
    program,producer,slot,in,out
    Short,ann@tv.example,ten,10:00:00;00,10:00:08;29
    Low edge,ann@tv.example,ten,10:00:00;00,10:00:09;00
    High edge,ann@tv.example,ten,10:00:00;00,10:00:11;00
    Long,ann@tv.example,ten,10:00:00;00,10:00:11;01
    One frame,ann@tv.example,flash,10:00:00;00,10:00:00;01
    Nothing,ann@tv.example,ten,10:00:00;00,10:00:00;00

    """
  slots = """
    slot,length,tolerance
    ten,0:00:10.010,1.001
    flash,0:00:00.033,0

    """
  with_files(log, slots, () => {
    expect run_command("check log slots") == CommandResult {
      stdout: """
        To ann@tv.example: 4 of 6 programs flagged.

                                  Label        Label        Label                True elapsed         Slot  Difference  Tolerance
        Program    Result  Slot   in           out          duration     Frames          time       length   (seconds)  (seconds)
        Short      UNDER   ten    10:00:00;00  10:00:08;29  00:00:08;29     269   0:00:08.976  0:00:10.010      -1.034      1.001
        Low edge   ok      ten    10:00:00;00  10:00:09;00  00:00:09;00     270   0:00:09.009  0:00:10.010      -1.001      1.001
        High edge  ok      ten    10:00:00;00  10:00:11;00  00:00:11;00     330   0:00:11.011  0:00:10.010      +1.001      1.001
        Long       OVER    ten    10:00:00;00  10:00:11;01  00:00:11;01     331   0:00:11.044  0:00:10.010      +1.034      1.001
        One frame  OVER    flash  10:00:00;00  10:00:00;01  00:00:00;01       1   0:00:00.033  0:00:00.033      +0.000      0.000
        Nothing    UNDER   ten    10:00:00;00  10:00:00;00  00:00:00;00       0   0:00:00.000  0:00:10.010     -10.010      1.001

        {samples.about_labels}


        """,
    }
  })
}
