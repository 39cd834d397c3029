
804340772 4123 7 2 3254
