account,trunk,ceiling
acme,,3
acme,east,2
acme,west,2
bolt,,4
bolt,main,2
