# Scaffold rental billing

An HTTP service on Postgres that matches piecemeal returns of scaffolding to earlier deliveries, and
bills each batch at the best mix of daily, weekly and monthly rates.
