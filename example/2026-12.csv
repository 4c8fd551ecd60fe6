revision,machine,attempt,test,outcome,duration,started
f1abd67,ci-2,1,cart.totals,pass,35,2026-12-02T09:00:00Z
f1abd67,ci-2,1,checkout.pays,pass,240,2026-12-02T09:00:00Z
f1abd67,ci-2,1,checkout.refunds,pass,185,2026-12-02T09:00:00Z
f1abd67,ci-2,1,login.expires,pass,50,2026-12-02T09:00:00Z
f1abd67,ci-2,1,search.ranks,pass,90,2026-12-02T09:00:00Z
1574bdd,ci-1,1,cart.totals,pass,35,2026-12-04T09:00:00Z
1574bdd,ci-1,1,checkout.pays,pass,240,2026-12-04T09:00:00Z
1574bdd,ci-1,1,checkout.refunds,pass,185,2026-12-04T09:00:00Z
1574bdd,ci-1,1,login.expires,pass,50,2026-12-04T09:00:00Z
1574bdd,ci-1,1,search.ranks,pass,90,2026-12-04T09:00:00Z
0716d97,ci-3,1,cart.totals,fail,35,2026-12-06T09:00:00Z
0716d97,ci-3,1,checkout.pays,fail,240,2026-12-06T09:00:00Z
0716d97,ci-3,1,checkout.refunds,fail,185,2026-12-06T09:00:00Z
0716d97,ci-3,1,login.expires,fail,50,2026-12-06T09:00:00Z
0716d97,ci-3,1,search.ranks,fail,90,2026-12-06T09:00:00Z
0716d97,ci-2,2,cart.totals,pass,35,2026-12-06T09:20:00Z
0716d97,ci-2,2,checkout.pays,pass,240,2026-12-06T09:20:00Z
0716d97,ci-2,2,checkout.refunds,pass,185,2026-12-06T09:20:00Z
0716d97,ci-2,2,login.expires,pass,50,2026-12-06T09:20:00Z
0716d97,ci-2,2,search.ranks,pass,90,2026-12-06T09:20:00Z
9e6a55b,ci-1,1,cart.totals,pass,35,2026-12-08T09:00:00Z
9e6a55b,ci-1,1,checkout.pays,pass,240,2026-12-08T09:00:00Z
9e6a55b,ci-1,1,checkout.refunds,pass,185,2026-12-08T09:00:00Z
9e6a55b,ci-1,1,login.expires,pass,50,2026-12-08T09:00:00Z
9e6a55b,ci-1,1,search.ranks,pass,90,2026-12-08T09:00:00Z
b3f0c7f,ci-2,1,cart.totals,pass,35,2026-12-10T09:00:00Z
b3f0c7f,ci-2,1,checkout.pays,pass,240,2026-12-10T09:00:00Z
b3f0c7f,ci-2,1,checkout.refunds,pass,185,2026-12-10T09:00:00Z
b3f0c7f,ci-2,1,login.expires,pass,50,2026-12-10T09:00:00Z
b3f0c7f,ci-2,1,search.ranks,pass,90,2026-12-10T09:00:00Z
91032ad,ci-1,1,cart.totals,pass,35,2026-12-12T09:00:00Z
91032ad,ci-1,1,checkout.pays,pass,240,2026-12-12T09:00:00Z
91032ad,ci-1,1,checkout.refunds,pass,185,2026-12-12T09:00:00Z
91032ad,ci-1,1,login.expires,pass,50,2026-12-12T09:00:00Z
91032ad,ci-1,1,search.ranks,pass,90,2026-12-12T09:00:00Z
472b07b,ci-2,1,cart.totals,pass,35,2026-12-14T09:00:00Z
472b07b,ci-2,1,checkout.pays,fail,240,2026-12-14T09:00:00Z
472b07b,ci-2,1,checkout.refunds,fail,185,2026-12-14T09:00:00Z
472b07b,ci-2,1,login.expires,pass,50,2026-12-14T09:00:00Z
472b07b,ci-2,1,search.ranks,pass,90,2026-12-14T09:00:00Z
472b07b,ci-2,2,cart.totals,pass,35,2026-12-14T09:20:00Z
472b07b,ci-2,2,checkout.pays,pass,240,2026-12-14T09:20:00Z
472b07b,ci-2,2,checkout.refunds,pass,185,2026-12-14T09:20:00Z
472b07b,ci-2,2,login.expires,pass,50,2026-12-14T09:20:00Z
472b07b,ci-2,2,search.ranks,pass,90,2026-12-14T09:20:00Z
12c6fc0,ci-1,1,cart.totals,pass,35,2026-12-16T09:00:00Z
12c6fc0,ci-1,1,checkout.pays,pass,240,2026-12-16T09:00:00Z
12c6fc0,ci-1,1,checkout.refunds,pass,185,2026-12-16T09:00:00Z
12c6fc0,ci-1,1,login.expires,pass,50,2026-12-16T09:00:00Z
12c6fc0,ci-1,1,search.ranks,pass,90,2026-12-16T09:00:00Z
d435a6c,ci-2,1,cart.totals,pass,35,2026-12-18T09:00:00Z
d435a6c,ci-2,1,checkout.pays,pass,240,2026-12-18T09:00:00Z
d435a6c,ci-2,1,checkout.refunds,pass,185,2026-12-18T09:00:00Z
d435a6c,ci-2,1,login.expires,pass,50,2026-12-18T09:00:00Z
d435a6c,ci-2,1,search.ranks,pass,90,2026-12-18T09:00:00Z
