#!/bin/sh
# Releases a program that has a claim of its own, for each kind of node. Run it from the project's
# top after a change to any proof. Each release can take a minute, so the gate leaves this out.
exec sh test/release.sh with_claim
