// What each command prints.
import server/scenarios { run_command }
import ../fixtures { policy_json }
import ../main { expect_error, expect_list, expect_output, western_policy, with_example, with_rows }

test "list shows what's to be done, most urgent first" with scenarios {
  expected = """
    handover,PAY-1,ann,812.40,North,2026-03-14,2026-10-31,notice ended 2026-07-31
    needs_letter,VEN-1,corex,4100.00,North,2026-05-02,2026-10-31,write by 2026-09-01
    in_notice,SAV-3,bo,900.00,North,2026-03-09,2026-10-31,notice ends 2026-09-18 (activity after death)
    active,SAV-1,ann,2650.00,North,2028-11-20,2029-10-31,write from 2029-05-04
    active,SAV-2,ann,301.12,North,2028-11-20,2029-10-31,write from 2029-05-04
    active,SAV-4,dee,6200.00,South,2026-09-18,2027-03-01,no letter: no working address
    active,PAY-2,dee,18.75,South,2026-08-29,2027-03-01,no letter: small balance
    exempt,CRE-1,dee,45.00,South,,,
    closed,VEN-2,corex,0.00,,,,
    closed,PAY-3,eli,0.00,,,,
    """
  with_example(() => expect_list("2026-08-15", expected))
}

test "list has a table of every status, under a cutoff of 02-29" with scenarios {
  items = """
    W5,cy,wages,60.00,2026-09-01,
    G1,cy,gift_card,40.00,2019-12-24,
    S1,cy,savings,5000.00,2020-01-10,2026-01-31
    W4,bo,wages,1200.00,2026-03-01,
    W1,ann,wages,300.00,2026-02-28,
    W3,bo,wages,25.00,2026-02-28,
    W2,ann,wages,24.99,2024-02-29,
    """
  events = """
    2020-01-01,ann,address_on_file,,,West
    2020-01-01,bo,address_on_file,,,foreign
    2027-03-02,ann,final_letter,W1,,
    2027-03-01,bo,final_letter,W3,,
    2026-09-03,cy,withdrawal,W5,60.00,
    """
  listed = """
    status        item  owner     held  jurisdiction  dormant     report      note
    handover      W2    ann      24.99  West          2025-02-28  2025-05-31  no letter: small balance (overdue)
    needs_letter  W3    bo       25.00  West          2027-02-28  2027-05-31  write by 2027-04-16
    in_notice     W1    ann     300.00  West          2027-02-28  2027-05-31  notice ends 2027-04-16
    waiting       W4    bo     1200.00  West          2027-03-01  2028-05-31  write from 2028-03-02
    active        S1    cy     5000.00  West          2028-01-31  2028-05-31  write from 2028-03-02
    exempt        G1    cy       40.00  West
    closed        W5    cy        0.00
    """
  with_rows(western_policy, items, events, () => {
    expect_output("list book --as-of 2027-04-15", listed)
  })
}

test "list --csv leaves joint owners unquoted, unless their row needs quotes" with scenarios {
  items = """
    007,ann,savings,10.00,2026-01-05,,bo
    S2,ann;bo,savings,10.00,2026-01-05,,
    S3,ann,savings,10.00,2026-01-05,,"Lee, Bo"
    S4,ann,savings,10.00,2026-01-05,,=bo
    =S5,ann,savings,10.00,2026-01-05,,bo
    S6,cy,savings,10.00,2026-01-05,,
    """
  listed = """
    active,007,ann;bo,10.00,North,2029-01-05,2029-10-31,write from 2029-05-04
    "active","S2","ann;bo","10.00","North","2029-01-05","2029-10-31","write from 2029-05-04"
    "active","S3","ann;Lee, Bo","10.00","North","2029-01-05","2029-10-31","write from 2029-05-04"
    "active","S4","ann;'=bo","10.00","North","2029-01-05","2029-10-31","write from 2029-05-04"
    "active","'=S5","ann;bo","10.00","North","2029-01-05","2029-10-31","write from 2029-05-04"
    active,S6,cy,10.00,North,2029-01-05,2029-10-31,write from 2029-05-04
    """
  with_rows(policy_json, items, "", () => expect_list("2026-08-15", listed))
}

test "list says what has missed its report, and who can't be written to" with scenarios {
  with_example(() => {
    late = run_command("list book --as-of 2026-11-01").stdout
    expect late.contains("notice ended 2026-07-31 (overdue)\n")
    expect late.contains("write now (overdue)\n")
    expect not run_command("list book --as-of 2026-10-31").stdout.contains("overdue")
    earlier = run_command("list book --as-of 2025-06-01").stdout
    expect earlier.contains("write by 2025-09-01 (no working address)\n")
  })
}

test "letters prints its headings, even with nobody to write to" with scenarios {
  expected = """
    owner  item      held  jurisdiction  write_by    note
    corex  VEN-1  4100.00  North         2026-09-01
    """
  with_example(() => {
    expect_output("letters book --as-of 2026-08-15", expected)
    expect_output(
      "letters book --as-of 2010-01-01",
      "owner  item  held  jurisdiction  write_by  note",
    )
    expect_output(
      "letters book --as-of 2010-01-01 --csv",
      "owner,item,held,jurisdiction,write_by,note",
    )
  })
}

test "totals adds up to all that came in" with scenarios {
  expected = """
    money         jurisdiction    amount
    kept                        14214.87
    returned                      315.00
    to_hand_over  North           812.40
    handed_over   North           640.00
    total                       15982.27
    """
  with_example(() => { expect_output("totals book --as-of 2026-08-15", expected) })
}

test "explain gives a reason for each of the owner's events" with scenarios {
  expected = """
    date        event            item   refreshes
    2018-02-20  address_on_file         no: it didn't come from the owner
    2023-12-05  contact                 yes
    2024-03-09  death                   no: it didn't come from the owner
    2024-04-01  withdrawal       SAV-3  no: the owner had died
    2026-07-20  final_letter     SAV-3  no: the company did it
    """
  with_example(() => {
    expect_output("explain book SAV-3 --as-of 2026-08-15", expected)
    expect_error("explain book SAV-9 --as-of 2026-08-15", 1, "there's no item SAV-9")
  })
}

test "explain has a column of owners just for a joint item, even if it has no events"
    with scenarios {
  items = """
    J1,ann,savings,100.00,2023-04-01,,bo
    A1,ann,savings,100.00,2023-04-01,,
    """
  with_rows(policy_json, items, "2026-01-05,bo,deposit,J1,5.00,", () => {
    expect_output("explain book J1 --as-of 2026-01-04 --csv", "date,owner,event,item,refreshes")
    expect_output("explain book A1 --as-of 2026-08-15 --csv", "date,event,item,refreshes")
  })
}
