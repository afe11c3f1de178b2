date,owner,event,item,amount,jurisdiction
2019-04-01,ann,address_on_file,,,North
2025-11-20,ann,deposit,SAV-1,150.00,
2026-06-01,ann,final_letter,PAY-1,,
2026-06-30,ann,automatic_credit,SAV-2,1.12,
2018-02-20,bo,address_on_file,,,North
2023-12-05,bo,contact,,,
2024-03-09,bo,death,,,
2024-04-01,bo,withdrawal,SAV-3,40.00,
2026-07-20,bo,final_letter,SAV-3,,
2023-05-02,corex,address_on_file,,,foreign
2026-06-25,corex,withdrawal,VEN-2,275.00,
2015-07-07,dee,address_on_file,,,North
2022-01-15,dee,address_change,,,South
2023-09-01,dee,mailing,,,
2023-09-18,dee,returned_mail,,,
2025-06-02,eli,final_letter,PAY-3,,
2025-10-30,eli,handover,PAY-3,640.00,North
