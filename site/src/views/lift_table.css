.take-away { margin: 0; font-weight: 600; }
