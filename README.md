# Shared Losses at Sea

A library, with a small command, that works out a general average: how the cost of saving a ship is
shared among the vessel and its cargo. examples/storm.json shows how a voyage is entered.
