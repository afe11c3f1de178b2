// Which returns leave an owner with no working address, and which are old mail or slips.
import server/scenarios
import ../fixtures { policy_json }
import ../main {
  expect_letters, expect_list, expect_output, expect_totals, southern_policy, with_rows,
}

test "mail that comes back within 30 days of an address waives no letter" with scenarios {
  items = """
    P1,ann,payroll,800.00,2024-06-01,
    P2,bo,payroll,800.00,2024-06-01,
    P3,cy,payroll,800.00,2024-06-01,
    P4,dee,payroll,800.00,2024-06-01,
    """
  events = """
    2020-03-01,ann,address_on_file,,,North
    2025-09-01,ann,address_change,,,South
    2025-09-03,ann,returned_mail,,,
    2025-09-01,bo,address_on_file,,,South
    2025-10-01,bo,returned_mail,,,
    2025-09-01,cy,address_on_file,,,South
    2025-10-02,cy,returned_mail,,,
    2025-09-01,dee,address_change,,,South
    2025-09-03,dee,returned_mail,,,
    2025-11-20,dee,returned_mail,,,
    """
  listed = """
    handover,P3,cy,800.00,South,2025-06-01,2026-03-01,no letter: no working address
    handover,P4,dee,800.00,South,2025-06-01,2026-03-01,no letter: no working address
    needs_letter,P1,ann,800.00,South,2025-06-01,2026-03-01,write by 2026-01-30
    needs_letter,P2,bo,800.00,South,2025-06-01,2026-03-01,write by 2026-01-30
    """
  with_rows(southern_policy, items, events, () => expect_list("2025-12-01", listed))
}

test "an owner is owed her letter again once a return is shown to be a slip" with scenarios {
  items = "P1,dee,payroll,400.00,2025-06-02,"
  events = """
    2024-01-10,dee,address_on_file,,,South
    2026-10-12,dee,returned_mail,,,
    2026-11-02,dee,mailing,,,
    """
  on_day_30 = "handover,P1,dee,400.00,South,2026-06-02,2027-03-01,no letter: no working address"
  on_day_31 = "needs_letter,P1,dee,400.00,South,2026-06-02,2027-03-01,write by 2027-01-30"
  with_rows(policy_json, items, events, () => {
    expect_list("2026-12-02", on_day_30)
    expect_list("2026-12-03", on_day_31)
  })
}

test "only a later mailing that doesn't come back shows a slip" with scenarios {
  items = """
    P1,ann,payroll,100.00,2025-06-02,
    P2,bo,payroll,100.00,2025-06-02,
    P3,cy,payroll,100.00,2025-06-02,
    P4,dee,payroll,100.00,2025-06-02,
    P5,eli,payroll,100.00,2025-06-02,
    P6,fay,payroll,100.00,2025-06-02,
    P7,gus,payroll,100.00,2025-06-02,
    V1,eli,vendor_check,700.00,2025-06-02,
    """
  events = """
    2024-01-10,ann,address_on_file,,,South
    2024-01-10,bo,address_on_file,,,South
    2024-01-10,cy,address_on_file,,,South
    2024-01-10,dee,address_on_file,,,South
    2024-01-10,eli,address_on_file,,,South
    2024-01-10,fay,address_on_file,,,South
    2024-01-10,gus,address_on_file,,,South
    2026-03-02,ann,returned_mail,,,
    2026-03-02,ann,mailing,,,
    2026-03-02,bo,returned_mail,,,
    2026-03-03,bo,mailing,,,
    2026-03-02,cy,returned_mail,,,
    2026-04-01,cy,mailing,,,
    2026-05-01,cy,returned_mail,,,
    2026-03-02,dee,returned_mail,,,
    2026-04-01,dee,mailing,,,
    2026-09-14,dee,returned_mail,,,
    2026-03-02,eli,returned_mail,P5,,
    2026-04-13,eli,returned_mail,,,
    2026-05-01,eli,mailing,V1,,
    2026-03-02,fay,returned_mail,,,
    2026-04-01,fay,final_letter,P6,,
    2026-03-02,gus,returned_mail,,,
    2026-04-01,gus,mailing,,,
    2026-09-14,gus,returned_mail,,,
    2026-10-01,gus,mailing,,,
    2026-12-01,gus,mailing,,,
    """
  listed = """
    handover,P1,ann,100.00,South,2026-06-02,2027-03-01,no letter: no working address
    handover,P3,cy,100.00,South,2026-06-02,2027-03-01,no letter: no working address
    handover,P4,dee,100.00,South,2026-06-02,2027-03-01,no letter: no working address
    handover,P6,fay,100.00,South,2026-06-02,2027-03-01,no letter: no working address
    needs_letter,P2,bo,100.00,South,2026-06-02,2027-03-01,write by 2027-01-30
    needs_letter,P5,eli,100.00,South,2026-06-02,2027-03-01,write by 2027-01-30
    needs_letter,P7,gus,100.00,South,2026-06-02,2027-03-01,write by 2027-01-30
    active,V1,eli,700.00,South,2030-06-02,2031-03-01,write from 2030-11-01
    """
  totals = """
    kept,,1000.00
    returned,,0.00
    to_hand_over,South,400.00
    total,,1400.00
    """
  with_rows(policy_json, items, events, () => {
    expect_list("2026-12-15", listed)
    expect_totals("2026-12-15", totals)
  })
}

test "a slip is one owner's alone, and gives no address to an owner with none" with scenarios {
  items = """
    S1,ann,savings,900.00,2023-02-01,,bo
    P1,cy,payroll,250.00,2025-03-14,,
    """
  events = """
    2023-02-01,ann,address_on_file,,,North
    2023-02-01,bo,address_on_file,,,North
    2025-01-20,ann,returned_mail,,,
    2025-01-20,bo,returned_mail,,,
    2025-04-01,ann,mailing,S1,,
    2025-06-09,cy,returned_mail,,,
    2025-07-01,cy,mailing,,,
    """
  letters = """
    ann,S1,900.00,North,2026-09-01,
    bo,S1,900.00,North,2026-09-01,no working address
    cy,P1,250.00,North,2026-09-01,no working address
    """
  with_rows(policy_json, items, events, () => expect_letters("2026-08-15", letters))
}

test "a slip leaves letters standing, and explain as it was" with scenarios {
  items = """
    P1,ann,payroll,300.00,2025-06-02,,bo
    P2,bo,payroll,80.00,2025-06-02,,
    P3,bo,payroll,20.00,2025-06-02,,
    """
  events = """
    2024-01-10,ann,address_on_file,,,South
    2024-01-10,bo,address_on_file,,,South
    2026-11-02,ann,final_letter,P1,,
    2026-11-02,bo,final_letter,P2,,
    2026-11-09,bo,returned_mail,,,
    2026-11-10,bo,mailing,,,
    """
  listed = """
    handover,P2,bo,80.00,South,2026-06-02,2027-03-01,notice ended 2026-12-02
    handover,P3,bo,20.00,South,2026-06-02,2027-03-01,no letter: small balance
    needs_letter,P1,ann;bo,300.00,South,2026-06-02,2027-03-01,write by 2027-01-30
    """
  explained = """
    date,event,item,refreshes
    2024-01-10,address_on_file,,no: it didn't come from the owner
    2026-11-02,final_letter,P2,no: the company did it
    2026-11-09,returned_mail,,no: it didn't come from the owner
    2026-11-10,mailing,,no: the company did it
    """
  with_rows(policy_json, items, events, () => {
    expect_list("2026-12-15", listed)
    expect_output("explain book P2 --as-of 2026-12-15 --csv", explained)
  })
}

test "savings go dormant from a slip, and their owner is owed a letter unless it's waived"
    with scenarios {
  items = """
    S1,dee,savings,400.00,2015-07-07,
    S2,dee,savings,49.99,2015-07-07,
    """
  events = """
    2015-07-07,dee,address_on_file,,,South
    2023-09-18,dee,returned_mail,,,
    2023-10-02,dee,mailing,,,
    """
  listed = """
    handover,S2,dee,49.99,South,2026-09-18,2027-03-01,no letter: small balance
    needs_letter,S1,dee,400.00,South,2026-09-18,2027-03-01,write by 2027-01-30
    """
  with_rows(southern_policy, items, events, () => expect_list("2026-12-15", listed))
}
