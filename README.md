# Donated Ingredient Credits

An HTTP service on Postgres that checks whether a school district's invoices for prepared foods give
full credit for the donated ingredients in them.
