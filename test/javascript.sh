#!/bin/sh
# Tests run as native code, so this checks that the page's JavaScript draws the very same sites.
exec stet test --js site/src/rules/desert.tests --only "no site has changed"
