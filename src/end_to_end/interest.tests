// Which events refresh an item, and the warning for those that came after a death.
import server/scenarios
import ../fixtures { policy_json }
import ../main { expect_list, southern_policy, with_rows }

test "an owner's interest refreshes the items that they share, and none that others hold without them"
    with scenarios {
  items = """
    J1,ann,savings,5000.00,2023-04-01,,bo
    A1,ann,savings,300.00,2023-04-01,,
    B1,bo,savings,200.00,2023-04-01,,
    J2,cy,savings,700.00,2023-04-01,,dee; bo
    K1,ann,vendor_check,900.00,2023-04-01,,bo
    K2,ann,vendor_check,800.00,2023-04-01,,dee
    """
  events = """
    2023-04-01,ann,address_on_file,,,North
    2023-04-01,bo,address_on_file,,,North
    2023-04-01,cy,address_on_file,,,North
    2024-02-01,dee,contact,K2,,
    2026-01-05,bo,deposit,J1,100.00,
    """
  listed = """
    needs_letter,A1,ann,300.00,North,2026-04-01,2026-10-31,write by 2026-09-01
    needs_letter,K1,ann;bo,900.00,North,2026-04-01,2026-10-31,write by 2026-09-01
    active,J1,ann;bo,5100.00,North,2029-01-05,2029-10-31,write from 2029-05-04
    active,B1,bo,200.00,North,2029-01-05,2029-10-31,write from 2029-05-04
    active,J2,cy;dee;bo,700.00,North,2029-01-05,2029-10-31,write from 2029-05-04
    active,K2,ann;dee,800.00,North,2027-02-01,2027-10-31,write from 2027-05-04
    """
  with_rows(policy_json, items, events, () => expect_list("2026-08-15", listed))
}

test "list warns of activity after a death, on each item that it would have refreshed"
    with scenarios {
  items = """
    S1,ann,savings,5000.00,2020-03-01,
    S2,ann,savings,300.00,2020-03-01,
    P3,ann,payroll,80.00,2025-03-01,
    S4,bo,savings,400.00,2020-03-01,
    S5,cy,savings,500.00,2020-03-01,
    """
  events = """
    2020-03-01,ann,address_on_file,,,North
    2024-02-01,ann,death,,,
    2026-06-01,ann,final_letter,S1,,
    2026-06-10,ann,contact,S1,,
    2026-07-01,ann,deposit,S1,200.00,
    2020-03-01,bo,address_on_file,,,North
    2024-02-01,bo,death,,,
    2024-02-01,bo,contact,,,
    2024-03-01,bo,estate_contact,,,
    2024-04-01,bo,automatic_credit,S4,1.00,
    2020-03-01,cy,address_on_file,,,South
    2024-02-01,cy,death,,,
    2024-02-02,cy,withdrawal,S5,20.00,
    """
  listed = """
    handover,S1,ann,5200.00,North,2023-03-01,2023-10-31,notice ended 2026-07-31 (overdue) (activity after death)
    needs_letter,S2,ann,300.00,North,2023-03-01,2023-10-31,write now (overdue) (activity after death)
    needs_letter,P3,ann,80.00,North,2026-03-01,2026-10-31,write by 2026-09-01
    needs_letter,S4,bo,401.00,North,2026-03-01,2026-10-31,write by 2026-09-01
    active,S5,cy,480.00,South,,,no clock until mail comes back (activity after death)
    """
  with_rows(southern_policy, items, events, () => expect_list("2026-08-15", listed))
}
