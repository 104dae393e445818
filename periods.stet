// Turns traders' shorthand for delivery periods into exact hours, and hours into named products.
