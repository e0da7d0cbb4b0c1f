#!/usr/bin/env python3
"""Checks that lists print just what they're known to, by the start of their SHA-256 sums.

Unless a comment says otherwise, a sum is of what an earlier version of the program printed.
"""
from program import time_and_digest


def check(arguments, digest):
    assert time_and_digest(arguments)[1].startswith(digest), arguments


# These are too long to check by fractions. The sums are of what src/plain prints.
check("6 10 --more 200", "ae8b533f0253149c9c43240a9f012eaa")
check("34 100 --more 2000", "6a7db6c83a36db68cd533698675636ae")
check("29274 100000 --more 10000", "2bdbdd209d667243409175e894d8977c")
check("3400 10000 --more 1000", "485e1ffc2203e9b9ecfe6126174f50b8")

# This one reaches 70,000 digits. Its triangles were checked once with Python's integers.
check("6 10 --more 300", "34a82c93c929c705043d886e8647df76")

# The check for lowest terms changes after 38 digits, and each of these lists goes beyond that.
check("6 10 --more 9", "47efae975b0c46efaf97e7498892138b")
check("24 100 --more 7", "a3df32a8c3f7337393b1bdd267616a31")
check("101 4000000000 --more 1", "861516affc190408dae7c5a857eea4fe")

# The shorter leg has to be first, though an estimate can't tell which it is.
check("122261486084598 1000000000000000 --more 4", "5936022873d0759f8e73207d78b4d490")
check("43869141307765893 9223372036854775807 --more 4", "775594b2d476d9cc6464647e03d6885d")

# Long triangles with nearly equal legs are among those that --digits leaves out.
check(
    "122261486084598 1000000000000000 --more 100000 --digits 100",
    "20a6527d2e149345404f25ddfa023252",
)
check("7586567040 1000000000000 --more 623 --digits 60", "000dd03473f3f97d7ecc9b98b08fdeed")
check(
    "24854966590566 100000000000000000 --more 300 --digits 70",
    "edd7c98c6eb4aab46482b0239d3de4d5",
)

# A triangle that the search found is shown, though it's longer than --digits.
check("5 10000000000 --digits 10", "d52df59fb582c0a2f462b9c945623f79")
check("101 4000000000 --digits 10", "4af11ef1a4e6bdf739a10afcb5193ae7")
