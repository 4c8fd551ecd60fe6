revision,machine,attempt,test,outcome,duration,started
b6589fc,ci-1,1,cart.totals,pass,35,2026-11-02T09:00:00Z
b6589fc,ci-1,1,checkout.pays,pass,240,2026-11-02T09:00:00Z
b6589fc,ci-1,1,checkout.refunds,pass,185,2026-11-02T09:00:00Z
b6589fc,ci-1,1,login.expires,fail,50,2026-11-02T09:00:00Z
b6589fc,ci-1,1,search.ranks,pass,90,2026-11-02T09:00:00Z
b6589fc,ci-1,2,cart.totals,pass,35,2026-11-02T09:20:00Z
b6589fc,ci-1,2,checkout.pays,pass,240,2026-11-02T09:20:00Z
b6589fc,ci-1,2,checkout.refunds,pass,185,2026-11-02T09:20:00Z
b6589fc,ci-1,2,login.expires,pass,50,2026-11-02T09:20:00Z
b6589fc,ci-1,2,search.ranks,pass,90,2026-11-02T09:20:00Z
356a192,ci-2,1,cart.totals,pass,35,2026-11-04T09:00:00Z
356a192,ci-2,1,checkout.pays,pass,240,2026-11-04T09:00:00Z
356a192,ci-2,1,checkout.refunds,pass,185,2026-11-04T09:00:00Z
356a192,ci-2,1,login.expires,pass,50,2026-11-04T09:00:00Z
356a192,ci-2,1,search.ranks,pass,90,2026-11-04T09:00:00Z
da4b923,ci-1,1,cart.totals,pass,35,2026-11-06T09:00:00Z
da4b923,ci-1,1,checkout.pays,pass,240,2026-11-06T09:00:00Z
da4b923,ci-1,1,checkout.refunds,pass,185,2026-11-06T09:00:00Z
da4b923,ci-1,1,login.expires,fail,50,2026-11-06T09:00:00Z
da4b923,ci-1,1,search.ranks,pass,90,2026-11-06T09:00:00Z
da4b923,ci-1,2,cart.totals,pass,35,2026-11-06T09:20:00Z
da4b923,ci-1,2,checkout.pays,pass,240,2026-11-06T09:20:00Z
da4b923,ci-1,2,checkout.refunds,pass,185,2026-11-06T09:20:00Z
da4b923,ci-1,2,login.expires,pass,50,2026-11-06T09:20:00Z
da4b923,ci-1,2,search.ranks,pass,90,2026-11-06T09:20:00Z
77de68d,ci-2,1,cart.totals,pass,35,2026-11-08T09:00:00Z
77de68d,ci-2,1,checkout.pays,pass,240,2026-11-08T09:00:00Z
77de68d,ci-2,1,checkout.refunds,pass,185,2026-11-08T09:00:00Z
77de68d,ci-2,1,login.expires,pass,50,2026-11-08T09:00:00Z
77de68d,ci-2,1,search.ranks,pass,90,2026-11-08T09:00:00Z
1b64538,ci-1,1,cart.totals,pass,35,2026-11-10T09:00:00Z
1b64538,ci-1,1,checkout.pays,pass,240,2026-11-10T09:00:00Z
1b64538,ci-1,1,checkout.refunds,pass,185,2026-11-10T09:00:00Z
1b64538,ci-1,1,login.expires,pass,50,2026-11-10T09:00:00Z
1b64538,ci-1,1,search.ranks,pass,90,2026-11-10T09:00:00Z
ac3478d,ci-2,1,cart.totals,pass,35,2026-11-12T09:00:00Z
ac3478d,ci-2,1,checkout.pays,pass,240,2026-11-12T09:00:00Z
ac3478d,ci-2,1,checkout.refunds,pass,185,2026-11-12T09:00:00Z
ac3478d,ci-2,1,login.expires,pass,50,2026-11-12T09:00:00Z
ac3478d,ci-2,1,search.ranks,pass,90,2026-11-12T09:00:00Z
c1dfd96,ci-1,1,cart.totals,pass,35,2026-11-14T09:00:00Z
c1dfd96,ci-1,1,checkout.pays,fail,240,2026-11-14T09:00:00Z
c1dfd96,ci-1,1,checkout.refunds,fail,185,2026-11-14T09:00:00Z
c1dfd96,ci-1,1,login.expires,pass,50,2026-11-14T09:00:00Z
c1dfd96,ci-1,1,search.ranks,pass,90,2026-11-14T09:00:00Z
c1dfd96,ci-1,2,cart.totals,pass,35,2026-11-14T09:20:00Z
c1dfd96,ci-1,2,checkout.pays,pass,240,2026-11-14T09:20:00Z
c1dfd96,ci-1,2,checkout.refunds,pass,185,2026-11-14T09:20:00Z
c1dfd96,ci-1,2,login.expires,pass,50,2026-11-14T09:20:00Z
c1dfd96,ci-1,2,search.ranks,pass,90,2026-11-14T09:20:00Z
902ba3c,ci-2,1,cart.totals,pass,35,2026-11-16T09:00:00Z
902ba3c,ci-2,1,checkout.pays,pass,240,2026-11-16T09:00:00Z
902ba3c,ci-2,1,checkout.refunds,pass,185,2026-11-16T09:00:00Z
902ba3c,ci-2,1,login.expires,pass,50,2026-11-16T09:00:00Z
902ba3c,ci-2,1,search.ranks,pass,90,2026-11-16T09:00:00Z
fe5dbbc,ci-1,1,cart.totals,pass,35,2026-11-18T09:00:00Z
fe5dbbc,ci-1,1,checkout.pays,pass,240,2026-11-18T09:00:00Z
fe5dbbc,ci-1,1,checkout.refunds,pass,185,2026-11-18T09:00:00Z
fe5dbbc,ci-1,1,login.expires,pass,50,2026-11-18T09:00:00Z
fe5dbbc,ci-1,1,search.ranks,pass,90,2026-11-18T09:00:00Z
0ade7c2,ci-2,1,cart.totals,pass,35,2026-11-20T09:00:00Z
0ade7c2,ci-2,1,checkout.pays,pass,240,2026-11-20T09:00:00Z
0ade7c2,ci-2,1,checkout.refunds,pass,185,2026-11-20T09:00:00Z
0ade7c2,ci-2,1,login.expires,pass,50,2026-11-20T09:00:00Z
0ade7c2,ci-2,1,search.ranks,fail,90,2026-11-20T09:00:00Z
0ade7c2,ci-1,2,cart.totals,pass,35,2026-11-20T09:20:00Z
0ade7c2,ci-1,2,checkout.pays,pass,240,2026-11-20T09:20:00Z
0ade7c2,ci-1,2,checkout.refunds,pass,185,2026-11-20T09:20:00Z
0ade7c2,ci-1,2,login.expires,pass,50,2026-11-20T09:20:00Z
0ade7c2,ci-1,2,search.ranks,fail,90,2026-11-20T09:20:00Z
b1d5781,ci-1,1,cart.totals,pass,35,2026-11-22T09:00:00Z
b1d5781,ci-1,1,checkout.pays,pass,240,2026-11-22T09:00:00Z
b1d5781,ci-1,1,checkout.refunds,pass,185,2026-11-22T09:00:00Z
b1d5781,ci-1,1,login.expires,pass,50,2026-11-22T09:00:00Z
b1d5781,ci-1,1,search.ranks,pass,90,2026-11-22T09:00:00Z
17ba079,ci-2,1,cart.totals,pass,35,2026-11-24T09:00:00Z
17ba079,ci-2,1,checkout.pays,pass,240,2026-11-24T09:00:00Z
17ba079,ci-2,1,checkout.refunds,pass,185,2026-11-24T09:00:00Z
17ba079,ci-2,1,login.expires,pass,50,2026-11-24T09:00:00Z
17ba079,ci-2,1,search.ranks,pass,90,2026-11-24T09:00:00Z
7b52009,ci-1,1,cart.totals,pass,35,2026-11-26T09:00:00Z
7b52009,ci-1,1,checkout.pays,pass,240,2026-11-26T09:00:00Z
7b52009,ci-1,1,checkout.refunds,pass,185,2026-11-26T09:00:00Z
7b52009,ci-1,1,login.expires,pass,50,2026-11-26T09:00:00Z
7b52009,ci-1,1,search.ranks,pass,90,2026-11-26T09:00:00Z
bd307a3,ci-2,1,cart.totals,pass,35,2026-11-28T09:00:00Z
bd307a3,ci-2,1,checkout.pays,fail,240,2026-11-28T09:00:00Z
bd307a3,ci-2,1,checkout.refunds,fail,185,2026-11-28T09:00:00Z
bd307a3,ci-2,1,login.expires,pass,50,2026-11-28T09:00:00Z
bd307a3,ci-2,1,search.ranks,pass,90,2026-11-28T09:00:00Z
bd307a3,ci-2,2,cart.totals,pass,35,2026-11-28T09:20:00Z
bd307a3,ci-2,2,checkout.pays,pass,240,2026-11-28T09:20:00Z
bd307a3,ci-2,2,checkout.refunds,pass,185,2026-11-28T09:20:00Z
bd307a3,ci-2,2,login.expires,pass,50,2026-11-28T09:20:00Z
bd307a3,ci-2,2,search.ranks,pass,90,2026-11-28T09:20:00Z
fa35e19,ci-1,1,cart.totals,pass,35,2026-11-30T09:00:00Z
fa35e19,ci-1,1,checkout.pays,pass,240,2026-11-30T09:00:00Z
fa35e19,ci-1,1,checkout.refunds,pass,185,2026-11-30T09:00:00Z
fa35e19,ci-1,1,login.expires,pass,50,2026-11-30T09:00:00Z
fa35e19,ci-1,1,search.ranks,pass,90,2026-11-30T09:00:00Z
