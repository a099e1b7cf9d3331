# Whose Toll Was It

A fleet's HTTP service, on Postgres, that matches late toll, parking and charging statements to drivers' rentals, and passes each line to the right weekly bill.
