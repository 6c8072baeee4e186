{"season":{"year":2027,"half":"b"},"site":{"latitude":0.00,"longitude":0.00},"roster":{"partners":[{"id":1,"name":"Partner 1","tag":"P1","color":"amber","share":3,"wishes":{"months":[["usable","usable","usable"],["usable","usable","usable"],["usable","usable","usable"],["usable","usable","usable"],["usable","usable","usable"],["usable","usable","usable"],["usable","usable","usable"],["usable","usable","usable"],["usable","usable","usable"],["usable","usable","usable"],["usable","usable","usable"],["usable","usable","usable"]]},"unusable_dates":["2027-08-04"],"prefers_runs":true,"brought_forward":-117.8},{"id":3,"name":"École","tag":"ÉCO","color":"amber","share":1,"wishes":{"months":[["usable","usable","usable"],["usable","usable","usable"],["usable","usable","usable"],["usable","usable","usable"],["usable","usable","usable"],["usable","usable","usable"],["usable","usable","usable"],["usable","usable","usable"],["usable","usable","usable"],["usable","usable","usable"],["usable","usable","usable"],["usable","usable","usable"]]},"unusable_dates":[],"prefers_runs":true,"brought_forward":117.8}]},"prices":{"dark":2.0,"half_lit":1.4,"bright":1.0},"holds":{"2027-08-01":{"reserved":3},"2027-08-02":"maintenance","2027-08-03":"empty"},"past":[{"season":{"year":2027,"half":"a"},"prices":{"dark":2.0,"half_lit":1.4,"bright":1.0},"statements":[{"position":0,"name":"Partner 1","tag":"P1","color":"amber","share":75.0,"dark":48,"half_lit":46,"bright":46,"hours":1332.5,"brought_forward":-22.6,"due":1869.2,"spent":1964.4,"balance":-117.8},{"position":1,"name":"École","tag":"ÉCO","color":"amber","share":25.0,"dark":12,"half_lit":15,"bright":11,"hours":357.8,"brought_forward":22.6,"due":623.1,"spent":527.9,"balance":117.8}],"runs":[{"owner":"Partner 1","first":"2027-02-01","last":"2027-06-20","nights":140,"dark":48,"hours":1332.5,"charged":1964.4},{"owner":"Maintenance","first":"2027-06-21","last":"2027-06-23","nights":3,"dark":0,"hours":28.2,"charged":0.0},{"owner":"École","first":"2027-06-24","last":"2027-07-31","nights":38,"dark":12,"hours":357.8,"charged":527.9}]}]}
