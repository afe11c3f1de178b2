// Which jurisdiction receives an item.
import server/scenarios { write_file }
import ../fixtures { policy_json }
import ../main { events_csv, expect_list, expect_output, expect_totals, with_example, with_rows }

test "deaths decide whose address a joint item follows, and who needs a letter" with scenarios {
  items = """
    D1,gil,savings,1000.00,2018-02-20,,hal
    D2,ida,savings,2000.00,2018-02-20,,jo
    D3,kit,savings,3000.00,2024-02-20,,lee
    D4,max,savings,4000.00,2024-02-20,,ned
    D5,ola,savings,5000.00,2024-02-20,,pat
    D6,quin,savings,6000.00,2023-12-01,,ray
    """
  events = """
    2018-02-20,gil,address_on_file,,,South
    2018-02-20,hal,address_on_file,,,North
    2024-01-10,hal,contact,,,
    2024-01-10,gil,contact,,,
    2024-03-09,gil,death,,,
    2024-04-01,gil,withdrawal,D1,40.00,
    2018-02-20,ida,address_on_file,,,South
    2018-02-20,jo,address_on_file,,,North
    2023-11-01,ida,contact,,,
    2023-12-01,ida,death,,,
    2024-03-09,jo,death,,,
    2026-06-01,jo,final_letter,D2,,
    2024-02-20,kit,address_on_file,,,South
    2024-05-01,kit,death,,,
    2024-02-20,max,address_on_file,,,foreign
    2024-02-20,ned,address_on_file,,,South
    2024-02-20,pat,address_on_file,,,South
    2023-12-01,quin,address_on_file,,,North
    2023-12-01,ray,address_on_file,,,South
    2024-03-09,quin,death,,,
    2024-03-09,ray,death,,,
    2026-06-01,ray,final_letter,D6,,
    """
  listed = """
    handover,D2,ida;jo,2000.00,North,2026-03-09,2026-10-31,notice ended 2026-07-31
    needs_letter,D6,quin;ray,6000.00,North,2026-03-09,2026-10-31,write by 2026-09-01
    active,D1,gil;hal,960.00,North,2027-01-10,2027-10-31,write from 2027-05-04 (activity after death)
    active,D3,kit;lee,3000.00,South,2027-05-01,2028-03-01,no letter: no working address
    active,D4,max;ned,4000.00,North,2027-02-20,2027-10-31,write from 2027-05-04
    active,D5,ola;pat,5000.00,South,,,no clock until mail comes back
    """
  explained = """
    date,owner,event,item,refreshes
    2018-02-20,gil,address_on_file,,no: it didn't come from the owner
    2018-02-20,hal,address_on_file,,no: it didn't come from the owner
    2024-01-10,hal,contact,,yes
    2024-01-10,gil,contact,,yes
    2024-03-09,gil,death,,no: it didn't come from the owner
    2024-04-01,gil,withdrawal,D1,no: the owner had died
    """
  with_rows(policy_json, items, events, () => {
    expect_list("2026-08-15", listed)
    expect_output("explain book D1 --as-of 2026-08-15 --csv", explained)
  })
}

test "totals shows a handover under the jurisdiction that received it" with scenarios {
  expected = """
    kept,,8196.12
    returned,,315.00
    to_hand_over,North,800.00
    handed_over,South,12.40
    handed_over,North,6658.75
    total,,15982.27
    """

  // Ann lives in North, and Dee in South. Ann's letter goes out after her handover.
  handovers = """
    2026-05-01,ann,handover,PAY-1,12.40,South
    2026-08-01,dee,handover,SAV-4,6000.00,North
    2026-08-01,dee,handover,PAY-2,18.75,North
    """
  with_example(() => {
    write_file("book/events.csv", "{events_csv}{handovers}\n")
    expect_totals("2026-08-15", expected)
  })
}
