// Shelves as earlier releases saved them. Replacements are asked for years later, so these texts
// must never be edited to suit a new layout.

// A shelf as the first release saved it.
pub const first_release = concat([
  `{"policy":{"tolerances":{"premium":0.250000,"standard":0.750000},"wait_days":3,"recent_days":9},`,
  `"frequencies":[100.000000,31.500000],"drivers":{`,
  `"A":{"measured":"2020-01-01","levels":[85.000000,90.000001],"place":{"paired":2}},`,
  `"B":{"measured":"2020-01-01","levels":[85.100000,90.200000],"place":"failed"},`,
  `"C":{"measured":"2020-01-02","levels":[85.500000,90.000000],"place":{"paired":2}},`,
  `"D":{"measured":"2020-01-03","levels":[-3.000000,70.000000],"place":"shelf"}},"tickets":[`,
  `{"date":"2020-01-01","grade":"premium","first":"A","second":"B"},`,
  `{"date":"2020-01-04","grade":"standard","first":"A","second":"C","replaces":"B"}]}`,
])

// A shelf as it was saved before leading zeros were checked, or anything was retired.
pub const both_spellings = concat([
  `{"policy":{"tolerances":{"premium":0.500000,"standard":1.000000},"wait_days":14,`,
  `"recent_days":28},"frequencies":[100.000000,1000.000000],"drivers":{`,
  `"007":{"measured":"2026-03-02","levels":[90.000000,90.000000],"place":"shelf"},`,
  `"7":{"measured":"2026-03-02","levels":[93.000000,93.000000],"place":"shelf"}},"tickets":[]}`,
])

// A shelf from before orders, on which A and B are a premium pair, and F is waiting.
pub const pair_and_spare = concat([
  `{"policy":{"tolerances":{"premium":0.500000,"standard":1.000000},"wait_days":14,`,
  `"recent_days":28},"frequencies":[100.000000,1000.000000],"drivers":{`,
  `"A":{"measured":"2026-03-02","levels":[90.000000,90.000000],"place":{"paired":1}},`,
  `"B":{"measured":"2026-03-02","levels":[90.100000,90.200000],"place":{"paired":1}},`,
  `"F":{"measured":"2026-03-02","levels":[91.200000,91.200000],"place":"shelf"}},`,
  `"tickets":[{"date":"2026-03-02","grade":"premium","first":"A","second":"B"}],"retired":[]}`,
])

// A shelf as the last release before orders saved it.
pub const before_orders = concat([
  `{"policy":{"tolerances":{"premium":0.500000,"standard":1.000000},"wait_days":14,"recent_days":28},`,
  `"frequencies":[100.000000],"drivers":{`,
  `"A":{"measured":"2020-01-01","levels":[80.200000],"place":{"paired":2}},`,
  `"B":{"measured":"2020-01-01","levels":[90.100000],"place":"failed"},`,
  `"C":{"measured":"2020-01-01","levels":[80.000000],"place":{"paired":2}}},"tickets":[`,
  `{"date":"2020-01-01","grade":"premium","first":"A","second":"B"},`,
  `{"date":"2020-01-02","grade":"premium","first":"A","second":"C","replaces":"B"}],`,
  `"retired":[{"serial":"7","levels":[70.000000]},{"serial":"A","levels":[90.000000]}]}`,
])

// A and B are a standard pair, and A has order 1.
pub const standard_order = concat([
  `{"policy":{"tolerances":{"premium":0.500000,"standard":1.000000},"wait_days":14,`,
  `"recent_days":28},"frequencies":[100.000000,1000.000000],"drivers":{`,
  `"A":{"measured":"2026-04-01","levels":[80.000000,80.000000],"place":{"paired":1},`,
  `"is_production":true},`,
  `"B":{"measured":"2026-04-01","levels":[80.800000,80.200000],"place":{"paired":1},`,
  `"is_production":true}},`,
  `"tickets":[{"date":"2026-04-01","grade":"standard","first":"A","second":"B"}],"retired":[],`,
  `"orders":[[1,{"date":"2026-04-02","failed":"B","survivor":"A",`,
  `"levels":[80.000000,80.000000],"grade":"standard"}]],"orders_opened":1}`,
])

// A and B are a premium pair, C and E are waiting, and order 1 has A at 91.
pub const drifted_order = concat([
  `{"policy":{"tolerances":{"premium":0.500000,"standard":1.000000},"wait_days":14,`,
  `"recent_days":28},"frequencies":[100.000000,1000.000000],"drivers":{`,
  `"A":{"measured":"2026-05-04","levels":[90.000000,90.000000],"place":{"paired":1},`,
  `"is_production":true},`,
  `"B":{"measured":"2026-05-04","levels":[90.000000,90.000000],"place":{"paired":1},`,
  `"is_production":true},`,
  `"C":{"measured":"2026-05-04","levels":[89.800000,90.000000],"place":"shelf",`,
  `"is_production":true},`,
  `"E":{"measured":"2026-05-04","levels":[91.800000,90.000000],"place":"shelf",`,
  `"is_production":true}},`,
  `"tickets":[{"date":"2026-05-04","grade":"premium","first":"A","second":"B"}],"retired":[],`,
  `"orders":[[1,{"date":"2026-05-05","failed":"B","survivor":"A",`,
  `"levels":[91.000000,90.000000],"grade":"premium"}]],"orders_opened":1}`,
])

// A shelf as the last release that forgot cancelled orders saved it.
// Order 1 was for A at 80, and order 2 is open.
pub const before_cancellations = concat([
  `{"policy":{"tolerances":{"premium":0.500000,"standard":1.000000},"wait_days":14,"recent_days":28},`,
  `"frequencies":[100.000000],"drivers":{`,
  `"A":{"measured":"2020-01-01","levels":[90.000000],"place":{"paired":1},"is_production":true},`,
  `"B":{"measured":"2020-01-01","levels":[90.000000],"place":{"paired":1},"is_production":true},`,
  `"C":{"measured":"2020-01-01","levels":[89.800000],"place":"shelf","is_production":true},`,
  `"X":{"measured":"2020-01-02","levels":[],"place":{"unticketed":"Y"},"is_production":false},`,
  `"Y":{"measured":"2020-01-02","levels":[60.000000],"place":{"unticketed":"X"},`,
  `"is_production":false}},`,
  `"tickets":[{"date":"2020-01-01","grade":"premium","first":"A","second":"B"}],`,
  `"retired":[{"serial":"A","levels":[80.000000]}],`,
  `"orders":[[2,{"date":"2020-01-02","failed":"X","survivor":"Y","levels":[60.000000],`,
  `"grade":"premium"}]],"orders_opened":2}`,
])
