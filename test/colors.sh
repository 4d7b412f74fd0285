#!/bin/sh
# Runs the tests that read Chromium's pixels, which a plain `stet test` leaves out.
exec stet test --browser --scripts site/src/views/colors.tests
