{"board":{"unbooked":[{"id":4,"customer":"Paphos home","town":"paphos","weight":150,"reach":10.0,"promised":"2027-03-12","readiness":{"ready":"2027-03-01"},"has_hot_water":true,"site_notes":""}],"bookings":[{"id":5,"day":"2027-03-02","group":{"crane":{"id":1,"name":"Lorry crane","operator":"Pambos","lifting":{"rows":[{"reach":6.0,"capacity":900},{"reach":8.0,"capacity":620},{"reach":10.0,"capacity":430},{"reach":12.0,"capacity":300},{"reach":14.0,"capacity":210},{"reach":16.0,"capacity":140}]},"minimum_fee":180.00,"lift_price":55.00,"lifts_per_day":5},"jobs":[{"id":2,"customer":"Limassol home","town":"limassol","weight":150,"reach":10.0,"promised":"2027-03-12","readiness":{"ready":"2027-03-01"},"has_hot_water":false,"site_notes":"Old tank 120 kg. Bring the trailer."},{"id":3,"customer":"Ypsonas home","town":"ypsonas","weight":150,"reach":10.0,"promised":"2027-03-12","readiness":{"ready":"2027-03-01"},"has_hot_water":true,"site_notes":""}],"prices_alone":[180.00,180.00]},"installed_ids":[],"is_confirmed":true,"former_fees":[]}],"cranes":[[1,{"id":1,"name":"Lorry crane","operator":"Pambos","lifting":{"rows":[{"reach":6.0,"capacity":900},{"reach":8.0,"capacity":620},{"reach":10.0,"capacity":430},{"reach":12.0,"capacity":300},{"reach":14.0,"capacity":210},{"reach":16.0,"capacity":140}]},"minimum_fee":180.00,"lift_price":55.00,"lifts_per_day":5}]],"closures":{"notes":{"2027-03-09":"Away"},"reopened":[]},"busy_days":[[1,"2027-03-10"]],"settings":{"nearby":20,"notice_days":1,"works_saturdays":true,"crews":1,"days_between_customers":10,"daily_waiting_cost":2.00},"last_id":5},"is_sample":false}