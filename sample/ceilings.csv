account,trunk,ceiling
acme,,3
acme,east,2
acme,west,2
bolt,,1
bolt,main,1
