// When a clock that waits for returned mail starts.
import server/scenarios
import ../fixtures { policy_json }
import ../main { expect_list, southern_policy, with_rows }

test "silence runs a returned-mail clock while there's no address" with scenarios {
  items = """
    S1,ann,savings,5000.00,2000-03-01,
    S2,bo,savings,600.00,2020-03-01,
    S3,cy,savings,700.00,2020-03-01,
    S4,dee,savings,800.00,2020-03-01,
    S5,eli,savings,900.00,2020-03-01,
    """
  events = """
    2022-05-10,bo,contact,,,
    2024-01-05,bo,returned_mail,,,
    2020-03-01,cy,address_on_file,,,foreign
    2026-01-15,dee,address_on_file,,,South
    2024-04-01,eli,deposit,S5,10.00,
    """
  listed = """
    handover,S1,ann,5000.00,South,2003-03-01,2004-03-01,no letter: no working address (overdue)
    handover,S2,bo,600.00,South,2025-05-10,2026-03-01,no letter: no working address
    active,S3,cy,700.00,South,,,no clock until mail comes back
    active,S4,dee,800.00,South,,,no clock until mail comes back
    active,S5,eli,910.00,South,2027-04-01,2028-03-01,no letter: no working address
    """
  with_rows(southern_policy, items, events, () => expect_list("2026-01-15", listed))
}

test "mail that comes back just after a move still starts a clock" with scenarios {
  items = "S1,ann,savings,700.00,2020-03-01,"
  events = """
    2020-03-01,ann,address_on_file,,,North
    2022-09-01,ann,address_change,,,South
    2022-09-03,ann,returned_mail,,,
    """
  listed = "needs_letter,S1,ann,700.00,South,2025-09-03,2026-03-01,write by 2026-01-30"
  with_rows(southern_policy, items, events, () => expect_list("2025-12-01", listed))
}

test "a joint item waits for everyone's mail, and is waived owner by owner" with scenarios {
  items = """
    R1,ann,savings,100.00,2015-07-07,,bo
    R2,cy,savings,200.00,2015-07-07,,dee
    R3,ann,payroll,300.00,2024-08-29,,bo
    R4,ann,payroll,400.00,2024-08-29,,bo
    R5,ann,payroll,49.99,2024-08-29,,bo
    R6,cy,savings,600.00,2015-07-07,,eli
    """
  events = """
    2015-07-07,ann,address_on_file,,,South
    2015-07-07,bo,address_on_file,,,South
    2015-07-07,cy,address_on_file,,,South
    2015-07-07,dee,address_on_file,,,South
    2021-02-01,ann,returned_mail,,,
    2019-05-01,cy,returned_mail,,,
    2020-06-01,dee,contact,,,
    2021-02-01,cy,returned_mail,,,
    2022-09-18,dee,returned_mail,,,
    2022-11-01,cy,returned_mail,,,
    2025-12-01,bo,final_letter,R3,,
    """
  listed = """
    handover,R2,cy;dee,200.00,South,2025-09-18,2026-03-01,no letter: no working address
    handover,R3,ann;bo,300.00,South,2025-08-29,2026-03-01,notice ended 2025-12-31
    handover,R5,ann;bo,49.99,South,2025-08-29,2026-03-01,no letter: small balance
    handover,R6,cy;eli,600.00,South,2022-05-01,2023-03-01,no letter: no working address (overdue)
    needs_letter,R4,ann;bo,400.00,South,2025-08-29,2026-03-01,write by 2026-01-30
    active,R1,ann;bo,100.00,South,,,no clock until mail comes back
    """
  with_rows(policy_json, items, events, () => expect_list("2026-01-15", listed))
}

test "a death starts a joint item's returned-mail clock, and doesn't run it out" with scenarios {
  items = """
    J1,ann,savings,900.00,2015-01-01,,bo
    J2,cy,savings,900.00,2015-01-01,,dee
    J3,eli,savings,900.00,2015-01-01,,fay
    J4,gus,savings,900.00,2015-01-01,,hal
    J5,ida,savings,900.00,2015-01-01,,jo
    S1,ann,savings,900.00,2015-01-01,,
    """
  events = """
    2015-01-01,ann,address_on_file,,,South
    2026-08-14,ann,death,,,
    2015-01-01,cy,address_on_file,,,South
    2016-01-01,cy,returned_mail,,,
    2026-08-14,cy,death,,,
    2015-01-01,eli,address_on_file,,,South
    2015-01-01,fay,address_on_file,,,South
    2016-01-01,fay,returned_mail,,,
    2026-08-14,eli,death,,,
    2015-01-01,hal,address_on_file,,,South
    2016-01-01,hal,returned_mail,,,
    2026-08-14,gus,death,,,
    2015-01-01,ida,address_on_file,,,North
    2026-08-14,ida,death,,,
    """
  listed = """
    handover,J2,cy;dee,900.00,South,2019-01-01,2020-03-01,no letter: no working address (overdue)
    handover,J4,gus;hal,900.00,South,2019-01-01,2020-03-01,no letter: no working address (overdue)
    needs_letter,J5,ida;jo,900.00,North,2018-01-01,2018-10-31,write now (no working address) (overdue)
    active,J1,ann;bo,900.00,South,2029-08-14,2030-03-01,no letter: no working address
    active,J3,eli;fay,900.00,South,2029-08-14,2030-03-01,no letter: no working address
    active,S1,ann,900.00,South,2028-08-14,2029-03-01,write from 2028-11-01
    """
  with_rows(policy_json, items, events, () => expect_list("2026-08-15", listed))
}

test "the wait for an owner who has died ends at their death, or at an earlier return"
    with scenarios {
  items = """
    J1,ann,savings,900.00,2015-01-01,,bo
    J2,cy,savings,900.00,2015-01-01,,dee
    J3,eli,savings,900.00,2015-01-01,,fay
    J4,gus,savings,900.00,2015-01-01,,hal
    J5,ida,savings,900.00,2015-01-01,,jo
    """
  events = """
    2015-01-01,ann,address_on_file,,,South
    2022-12-31,ann,death,,,
    2024-05-01,ann,returned_mail,,,
    2015-01-01,cy,address_on_file,,,South
    2016-01-01,cy,returned_mail,,,
    2017-01-01,dee,contact,,,
    2023-01-01,cy,death,,,
    2015-01-01,eli,address_on_file,,,South
    2020-01-01,eli,death,,,
    2024-02-01,fay,contact,,,
    2015-01-01,gus,address_on_file,,,South
    2015-01-01,hal,address_on_file,,,South
    2020-01-01,gus,death,,,
    2015-01-01,ida,address_on_file,,,South
    2024-03-01,ida,death,,,
    2024-06-01,jo,death,,,
    """
  listed = """
    handover,J1,ann;bo,900.00,South,2025-12-31,2026-03-01,no letter: no working address
    waiting,J2,cy;dee,900.00,South,2026-01-01,2027-03-01,no letter: no working address
    active,J3,eli;fay,900.00,South,2027-02-01,2028-03-01,no letter: no working address
    active,J4,gus;hal,900.00,South,,,no clock until mail comes back
    active,J5,ida;jo,900.00,South,2026-06-01,2027-03-01,no letter: no working address
    """
  with_rows(policy_json, items, events, () => expect_list("2026-01-15", listed))
}
