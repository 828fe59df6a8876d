#!/bin/sh
# Also proves and releases importers that claim never to panic, which takes over a minute. Run it
# from the project's top after any change to the code or its claims.
exec test/importers.sh --all
