# What the Merchant Keeps

Finds the lowest listing price that leaves a merchant the amount wanted.
