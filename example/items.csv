item,owner,type,amount,opened,payable
PAY-1,ann,payroll,812.40,2025-03-14,
SAV-1,ann,savings,2500.00,2019-04-01,
SAV-2,ann,savings,300.00,2020-09-10,
SAV-3,bo,savings,940.00,2018-02-20,
VEN-1,corex,vendor_check,4100.00,2023-05-02,
VEN-2,corex,vendor_check,275.00,2026-06-11,
SAV-4,dee,savings,6200.00,2015-07-07,
CRE-1,dee,store_credit,45.00,2021-12-27,
PAY-2,dee,payroll,18.75,2025-08-29,
PAY-3,eli,payroll,640.00,2023-11-30,
