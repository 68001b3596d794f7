{"date":"2026-12-23","type":"product","product":"AMX500","name":"Amoxicillin 500 mg","min_shelf_days":90,"lead_days":7,"life_days":700,"pack_units":100,"safety_days":3}
{"date":"2026-12-23","type":"receipt","product":"AMX500","batch":"AX2291","units":1300,"expires":"2028-02-11"}
{"date":"2026-12-23","type":"product","product":"INSGLA","name":"Insulin glargine pen","min_shelf_days":60,"lead_days":14,"life_days":120,"pack_units":50,"safety_days":7}
{"date":"2026-12-23","type":"receipt","product":"INSGLA","batch":"GL0817","units":1100,"expires":"2027-04-01"}
{"date":"2026-12-23","type":"product","product":"VAL080","name":"Valsartan 80 mg","min_shelf_days":90,"lead_days":5,"life_days":700,"pack_units":28}
{"date":"2026-12-23","type":"receipt","product":"VAL080","batch":"VS7730","units":2400,"expires":"2027-11-03"}
{"date":"2026-12-23","type":"receipt","product":"VAL080","batch":"VS7802","units":220,"expires":"2028-06-10"}
{"date":"2026-12-23","type":"product","product":"SALINH","name":"Salbutamol inhaler","min_shelf_days":90,"lead_days":3,"life_days":600,"pack_units":10}
{"date":"2026-12-23","type":"receipt","product":"SALINH","batch":"SB1204","units":240,"expires":"2028-01-07"}
{"date":"2026-12-23","type":"product","product":"MET850","name":"Metformin 850 mg","min_shelf_days":90,"lead_days":7,"life_days":700,"pack_units":56}
{"date":"2026-12-23","type":"receipt","product":"MET850","batch":"MF5516","units":2600,"expires":"2027-10-14"}
{"date":"2026-12-23","type":"receipt","product":"MET850","batch":"MF5590","units":4000,"expires":"2028-09-08"}
{"date":"2026-12-23","type":"product","product":"FLUVAC","name":"Influenza vaccine","min_shelf_days":14}
{"date":"2026-12-23","type":"receipt","product":"FLUVAC","batch":"FV2611","units":700,"expires":"2027-02-16"}
{"date":"2026-12-23","type":"receipt","product":"FLUVAC","batch":"FV2640","units":600,"expires":"2027-04-12"}
{"date":"2026-12-23","type":"product","product":"EPI300","name":"Adrenaline injector","min_shelf_days":180,"lead_days":21,"life_days":400,"pack_units":10,"safety_days":14}
{"date":"2026-12-23","type":"receipt","product":"EPI300","batch":"EP0412","units":60,"expires":"2027-06-06"}
{"date":"2026-12-23","type":"receipt","product":"EPI300","batch":"EP0588","units":230,"expires":"2028-03-02"}
{"date":"2026-12-23","type":"product","product":"ATO020","name":"Atorvastatin 20 mg","min_shelf_days":90,"lead_days":7,"life_days":700,"pack_units":28}
{"date":"2026-12-23","type":"receipt","product":"ATO020","batch":"AT9034","units":2000,"expires":"2028-05-21"}
{"date":"2026-12-23","type":"product","product":"DANTRO","name":"Dantrolene 20 mg vial","min_shelf_days":120}
{"date":"2026-12-23","type":"receipt","product":"DANTRO","batch":"DN0075","units":24,"expires":"2027-07-11"}
{"date":"2026-12-24","type":"order","product":"AMX500","units":67}
{"date":"2026-12-24","type":"order","product":"INSGLA","units":28}
{"date":"2026-12-24","type":"order","product":"VAL080","units":41}
{"date":"2026-12-24","type":"order","product":"SALINH","units":65}
{"date":"2026-12-24","type":"order","product":"MET850","units":117}
{"date":"2026-12-24","type":"order","product":"FLUVAC","units":22}
{"date":"2026-12-24","type":"order","product":"EPI300","units":6}
{"date":"2026-12-24","type":"order","product":"ATO020","units":51}
{"date":"2026-12-26","type":"order","product":"AMX500","units":61}
{"date":"2026-12-26","type":"order","product":"INSGLA","units":28}
{"date":"2026-12-26","type":"order","product":"VAL080","units":63}
{"date":"2026-12-26","type":"order","product":"SALINH","units":68}
{"date":"2026-12-26","type":"order","product":"MET850","units":121}
{"date":"2026-12-26","type":"order","product":"FLUVAC","units":19}
{"date":"2026-12-26","type":"order","product":"EPI300","units":6}
{"date":"2026-12-26","type":"order","product":"ATO020","units":51}
{"date":"2026-12-28","type":"order","product":"AMX500","units":75}
{"date":"2026-12-28","type":"order","product":"INSGLA","units":20}
{"date":"2026-12-28","type":"order","product":"VAL080","units":60}
{"date":"2026-12-28","type":"order","product":"SALINH","units":73}
{"date":"2026-12-28","type":"order","product":"MET850","units":110}
{"date":"2026-12-28","type":"order","product":"FLUVAC","units":16}
{"date":"2026-12-28","type":"order","product":"EPI300","units":6}
{"date":"2026-12-28","type":"order","product":"ATO020","units":75}
{"date":"2026-12-30","type":"order","product":"AMX500","units":63}
{"date":"2026-12-30","type":"order","product":"INSGLA","units":25}
{"date":"2026-12-30","type":"order","product":"VAL080","units":59}
{"date":"2026-12-30","type":"order","product":"SALINH","units":74}
{"date":"2026-12-30","type":"order","product":"MET850","units":89}
{"date":"2026-12-30","type":"order","product":"FLUVAC","units":22}
{"date":"2026-12-30","type":"order","product":"EPI300","units":6}
{"date":"2026-12-30","type":"order","product":"ATO020","units":61}
{"date":"2027-01-01","type":"purchase","product":"AMX500","id":"PO-1041","units":3200,"due":"2027-02-06","expires":"2028-12-07"}
{"date":"2027-01-01","type":"order","product":"AMX500","units":59}
{"date":"2027-01-01","type":"purchase","product":"INSGLA","id":"PO-1046","units":900,"due":"2027-02-28","expires":"2028-05-01"}
{"date":"2027-01-01","type":"order","product":"INSGLA","units":21}
{"date":"2027-01-01","type":"purchase","product":"VAL080","id":"PO-1050","units":2500,"due":"2027-01-28","expires":"2028-12-27"}
{"date":"2027-01-01","type":"order","product":"VAL080","units":59}
{"date":"2027-01-01","type":"purchase","product":"SALINH","id":"PO-1033","units":3000,"due":"2027-01-04","expires":"2028-08-29"}
{"date":"2027-01-01","type":"order","product":"SALINH","units":45}
{"date":"2027-01-01","type":"order","product":"MET850","units":108}
{"date":"2027-01-01","type":"order","product":"FLUVAC","units":19}
{"date":"2027-01-01","type":"order","product":"EPI300","units":5}
{"date":"2027-01-01","type":"purchase","product":"ATO020","id":"PO-1052","units":2400,"due":"2027-02-11","expires":"2029-03-17"}
{"date":"2027-01-01","type":"order","product":"ATO020","units":71}
{"date":"2027-01-03","type":"order","product":"AMX500","units":75}
{"date":"2027-01-03","type":"order","product":"INSGLA","units":19}
{"date":"2027-01-03","type":"order","product":"VAL080","units":41}
{"date":"2027-01-03","type":"order","product":"MET850","units":83}
{"date":"2027-01-03","type":"order","product":"FLUVAC","units":22}
{"date":"2027-01-03","type":"order","product":"EPI300","units":5}
{"date":"2027-01-03","type":"order","product":"ATO020","units":69}
{"date":"2027-01-05","type":"order","product":"AMX500","units":100}
{"date":"2027-01-05","type":"order","product":"INSGLA","units":18}
{"date":"2027-01-05","type":"order","product":"VAL080","units":44}
{"date":"2027-01-05","type":"order","product":"MET850","units":139}
{"date":"2027-01-05","type":"order","product":"FLUVAC","units":22}
{"date":"2027-01-05","type":"order","product":"EPI300","units":7}
{"date":"2027-01-05","type":"order","product":"ATO020","units":63}
{"date":"2027-01-06","type":"recall","product":"VAL080","batch":"VS7730"}
