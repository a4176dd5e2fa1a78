# Graceful plan downgrades

An HTTP service that decides which projects, automations and integrations to pause when a customer's
plan shrinks.
