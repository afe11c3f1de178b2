// Who is owed a final letter, and which letters count.
import server/scenarios
import ../fixtures { policy_json }
import ../main { expect_letters, expect_list, expect_totals, southern_policy, with_rows }

test "each survivor needs a letter of their own, and the money is counted once" with scenarios {
  items = """
    N1,bo,savings,100.00,2023-04-01,,ann
    N2,ann,savings,200.00,2023-04-01,,bo
    N3,ann,savings,300.00,2023-04-01,,bo
    N4,cy,savings,400.00,2023-04-01,,dee
    N5,bo,savings,500.00,2023-04-01,,ann
    N6,ann,savings,600.00,2023-04-01,,Zed
    N7,Zed,savings,700.00,2023-04-01,,bo
    M1,ann,payroll,80.00,2024-01-10,,
    """
  events = """
    2023-04-01,ann,address_on_file,,,North
    2023-04-01,bo,address_on_file,,,North
    2023-04-01,cy,address_on_file,,,North
    2023-04-01,dee,address_on_file,,,North
    2026-06-01,bo,final_letter,N1,,
    2026-06-01,ann,final_letter,N2,,
    2026-06-17,bo,final_letter,N2,,
    2026-06-01,ann,final_letter,N3,,
    2026-06-16,bo,final_letter,N3,,
    2026-07-20,ann,final_letter,N3,,
    2026-06-01,cy,final_letter,N4,,
    2026-06-01,dee,final_letter,N4,,
    2026-06-10,dee,address_on_file,,,South
    2026-06-01,bo,final_letter,N5,,
    2026-06-01,ann,handover,N5,50.00,North
    2026-06-01,ann,final_letter,N5,,
    2026-06-01,ann,final_letter,N6,,
    2026-06-01,Zed,final_letter,N7,,
    """
  listed = """
    handover,N3,ann;bo,300.00,North,2026-04-01,2026-10-31,notice ended 2026-08-15
    needs_letter,N1,bo;ann,100.00,North,2026-04-01,2026-10-31,write by 2026-09-01
    needs_letter,N4,cy;dee,400.00,North,2026-04-01,2026-10-31,write by 2026-09-01
    needs_letter,N5,bo;ann,450.00,North,2026-04-01,2026-10-31,write by 2026-09-01
    needs_letter,N6,ann;Zed,600.00,North,2026-04-01,2026-10-31,write by 2026-09-01 (no working address)
    needs_letter,N7,Zed;bo,700.00,North,2026-04-01,2026-10-31,write by 2026-09-01
    needs_letter,M1,ann,80.00,North,2025-01-10,2025-10-31,write now (overdue)
    in_notice,N2,ann;bo,200.00,North,2026-04-01,2026-10-31,notice ends 2026-08-16
    """
  totals = """
    kept,,2530.00
    returned,,0.00
    to_hand_over,North,300.00
    handed_over,North,50.00
    total,,2880.00
    """
  letters = """
    Zed,N6,600.00,North,2026-09-01,no working address
    ann,N1,100.00,North,2026-09-01,
    ann,M1,80.00,North,2025-09-01,
    bo,N5,450.00,North,2026-09-01,
    bo,N7,700.00,North,2026-09-01,
    dee,N4,400.00,North,2026-09-01,
    """
  with_rows(policy_json, items, events, () => {
    expect_list("2026-08-15", listed)
    expect_totals("2026-08-15", totals)
    expect_letters("2026-08-15", letters)
  })
}

test "money that's credited after a handover needs a new letter" with scenarios {
  items = "S1,ann,savings,100.00,2015-03-01,"
  events = """
    2015-03-01,ann,address_on_file,,,North
    2018-06-01,ann,final_letter,S1,,
    2018-10-30,ann,handover,S1,100.00,North
    2026-08-14,ann,automatic_credit,S1,9000.00,
    """
  listed = "needs_letter,S1,ann,9000.00,North,2018-03-01,2018-10-31,write now (overdue)"
  totals = """
    kept,,9000.00
    returned,,0.00
    handed_over,North,100.00
    total,,9100.00
    """
  with_rows(southern_policy, items, events, () => {
    expect_list("2026-08-15", listed)
    expect_totals("2026-08-15", totals)
  })
}

test "a handover of any part uses up the earlier letters about its own item" with scenarios {
  items = """
    S1,ann,savings,100.00,2015-03-01,
    S2,ann,savings,200.00,2015-03-01,
    S3,ann,savings,300.00,2015-03-01,
    S4,ann,savings,400.00,2015-03-01,
    P5,bo,payroll,500.00,2024-06-01,
    """
  events = """
    2015-03-01,ann,address_on_file,,,North
    2018-06-01,ann,final_letter,S1,,
    2018-06-01,ann,final_letter,S2,,
    2018-10-30,ann,handover,S1,100.00,North
    2026-08-14,ann,automatic_credit,S1,9000.00,
    2026-08-20,ann,final_letter,S1,,
    2026-08-21,ann,final_letter,S3,,
    2026-08-21,ann,handover,S3,250.00,North
    2026-08-21,ann,handover,S4,250.00,North
    2026-08-21,ann,final_letter,S4,,
    2024-06-01,bo,address_on_file,,,South
    2025-12-01,bo,final_letter,P5,,
    2026-02-27,bo,handover,P5,499.00,South
    """
  listed = """
    handover,S1,ann,9000.00,North,2018-03-01,2018-10-31,notice ended 2026-10-19 (overdue)
    handover,S2,ann,200.00,North,2018-03-01,2018-10-31,notice ended 2018-07-31 (overdue)
    handover,P5,bo,1.00,South,2025-06-01,2026-03-01,no letter: small balance (overdue)
    needs_letter,S3,ann,50.00,North,2018-03-01,2018-10-31,write now (overdue)
    in_notice,S4,ann,150.00,North,2018-03-01,2018-10-31,notice ends 2026-10-20 (overdue)
    """
  with_rows(southern_policy, items, events, () => expect_list("2026-10-19", listed))
}
