# Haul truck cycle times

An HTTP service that cuts mine truck telemetry into cycles, and shows whether trucks or shovels are holding up production.
