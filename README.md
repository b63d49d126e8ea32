# Coffee on the Drying Beds

A library for a farm's C planner. It dries small coffee lots layer by layer through sun, rain and
raking, and predicts when each can be promised to a buyer.
