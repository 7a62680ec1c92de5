# pairtable
A Stet package that stores one value for each unordered pair, triple or larger group of items.
