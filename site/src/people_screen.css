.role { text-transform: capitalize }
