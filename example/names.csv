kind,name
title,Night Ferry
title,Salt Orchard
country,Austria
country,Belgium
country,France
country,Germany
country,Luxembourg
country,Netherlands
country,Switzerland
country,Canada
language,Dutch
language,French
language,German
medium,theatrical
medium,television
medium,streaming
