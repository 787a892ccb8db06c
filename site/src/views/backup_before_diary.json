{"board":{"unbooked":[],"bookings":[{"id":6,"day":"2027-03-02","group":{"crane":{"id":1,"name":"Lorry crane","operator":"Pambos","lifting":{"rows":[{"reach":6.0,"capacity":900},{"reach":8.0,"capacity":620},{"reach":10.0,"capacity":430},{"reach":12.0,"capacity":300},{"reach":14.0,"capacity":210},{"reach":16.0,"capacity":140}]},"minimum_fee":180.00,"lift_price":55.00,"lifts_per_day":5},"jobs":[{"id":2,"customer":"Paphos home","town":"paphos","weight":150,"reach":10.0,"promised":"2027-03-12","readiness":{"ready":"2027-03-01"},"has_hot_water":true,"site_notes":""}],"prices_alone":[180.00]},"installed_ids":[],"is_confirmed":false,"former_fees":[]},{"id":7,"day":"2027-03-02","group":{"crane":{"id":5,"name":"Long boom","operator":"Chrystalla","lifting":{"rows":[{"reach":8.0,"capacity":1500},{"reach":12.0,"capacity":950},{"reach":16.0,"capacity":620},{"reach":20.0,"capacity":420},{"reach":24.0,"capacity":280},{"reach":28.0,"capacity":180}]},"minimum_fee":340.00,"lift_price":85.00,"lifts_per_day":5},"jobs":[{"id":3,"customer":"Nicosia home","town":"nicosia","weight":150,"reach":10.0,"promised":"2027-03-12","readiness":{"ready":"2027-03-01"},"has_hot_water":true,"site_notes":""}],"prices_alone":[180.00]},"installed_ids":[],"is_confirmed":false,"former_fees":[]},{"id":8,"day":"2027-02-26","group":{"crane":{"id":1,"name":"Lorry crane","operator":"Pambos","lifting":{"rows":[{"reach":6.0,"capacity":900},{"reach":8.0,"capacity":620},{"reach":10.0,"capacity":430},{"reach":12.0,"capacity":300},{"reach":14.0,"capacity":210},{"reach":16.0,"capacity":140}]},"minimum_fee":180.00,"lift_price":55.00,"lifts_per_day":5},"jobs":[{"id":4,"customer":"Larnaca home","town":"larnaca","weight":150,"reach":10.0,"promised":"2027-03-12","readiness":{"ready":"2027-03-01"},"has_hot_water":true,"site_notes":""}],"prices_alone":[180.00]},"installed_ids":[],"is_confirmed":false,"former_fees":[]}],"cranes":[[1,{"id":1,"name":"Lorry crane","operator":"Pambos","lifting":{"rows":[{"reach":6.0,"capacity":900},{"reach":8.0,"capacity":620},{"reach":10.0,"capacity":430},{"reach":12.0,"capacity":300},{"reach":14.0,"capacity":210},{"reach":16.0,"capacity":140}]},"minimum_fee":180.00,"lift_price":55.00,"lifts_per_day":5}],[5,{"id":5,"name":"Long boom","operator":"Chrystalla","lifting":{"rows":[{"reach":8.0,"capacity":1500},{"reach":12.0,"capacity":950},{"reach":16.0,"capacity":620},{"reach":20.0,"capacity":420},{"reach":24.0,"capacity":280},{"reach":28.0,"capacity":180}]},"minimum_fee":340.00,"lift_price":85.00,"lifts_per_day":5}]],"settings":{"nearby":20,"notice_days":1,"works_saturdays":true,"days_between_customers":10,"daily_waiting_cost":2.00},"last_id":8},"is_sample":false}
