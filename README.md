# Custom Webhook Inboxes

An HTTP service that maps other systems' webhook messages into one shared record per customer.
